// The package's main claims, about recording, decoding, salvaging and reports. Each function here
// calls the real code as a user would, and claims what comes of that. A claim about several calls,
// or about one that takes a closure, needs such a function to be checked on.
//
// This file is only here for its proofs, and the package's users can't import it.

import ./decoder
import ./encoder as coder
import ./format
import ./gyropack { Contact, Encoder, Finding, Packet, Reading, ReportSettings, Sample, Settings }
import ./packet
import ./report
import ./settings as settings_file
import ./steering
import ./steps

part proofs/proved

// ## Recording

pub data Input { reading: Reading, contact: Contact? }

// How the link behaves during one call. It's either up throughout, or down once this many packets
// have been kept in all.
pub type Link = up | down_at(packets: Size)

// One call of `push`. Before it come any number of flushes, each with its own link.
pub data Push { flushes_before: List<Link>, input: Input, link: Link }

// One of the two calls that send every sample that's waiting.
pub data Try { call: Call, link: Link }

pub type Call = flush | finish

// `accepted` has the inputs whose `push` succeeded.
pub type Recording { encoder: Encoder, packets: List<List<u8>>, accepted: List<Input> }

// Makes a whole recording, and keeps the bytes that the link really carried. After the pushes come
// any number of `tries` at sending the rest, and then the `last`, whose failure is passed on.
pub fn record(settings: Settings, pushes: [Push], tries: [Try], last: Try) -> Recording {
  require pushes.size <= format.max_recording

  // Nothing is refused but bad settings, and a push while the link is down.
  claim if Encoder.new(settings) succeeds and last.link == :up { succeeds }
  claim if succeeds and every push in pushes { push.link == :up } {
    result.accepted == pushes.map(push => push.input)
  }

  // Each packet can be read by itself, and keeps to the sizes that were asked for.
  claim if succeeds {
    every bytes in result.packets {
      bytes.size <= settings.packet_size
        and packet.samples_in(bytes) is some(samples)
        and samples.size <= settings.packet_samples
    }
  }

  // Each packet starts where the one before it ended.
  claim if succeeds { coder.are_joined(result.packets) }

  // Every sample comes back once and in order, with its own marker.
  claim if succeeds {
    samples = coder.received(result.packets)
    samples.size == result.accepted.size and every number, sample in samples {
      sample.number == number and sample.contact == result.accepted[number].contact
    }
  }

  // Its orientation is within its limit of the encoder's sum of the readings.
  claim if succeeds {
    coder.are_faithful(coder.received(result.packets), result.encoder.tuning, result.encoder.pushed)
      and is_history_of(result.encoder.pushed, result.accepted)
  }

  var encoder = Encoder.new(settings), packets = List<List<u8>>(), accepted = List<Input>()
  for push in pushes {
    invariant packets == encoder.sent and is_history_of(encoder.pushed, accepted)

    for link in push.flushes_before {
      send_waiting(edit encoder, edit packets, Try { call: :flush, link }) catch _ {}
    }

    push_one(edit encoder, edit packets, push.input, push.link) catch _ { continue }
    accepted.push(push.input)
  }

  for attempt in tries {
    send_waiting(edit encoder, edit packets, attempt) catch _ {}
  }

  send_waiting(edit encoder, edit packets, last)
  Recording { encoder, packets, accepted }
}

// The same calls, with no packet kept, never allocate and always end. They can panic only in the
// encoder's two checks, or in converting the settings.
pub fn encode(settings: Settings, pushes: [Push], tries: [Try]) {
  require pushes.size <= format.max_recording

  claim never panics except [
    steering.out_of_reach,
    steering.finest_code_missed,
    settings_file.chord_for,
    settings_file.count_scale,
    settings_file.digits_and_exponent,
  ]
  claim never allocates
  claim terminates

  var encoder = Encoder.new(settings)
  for push in pushes {
    for link in push.flushes_before {
      encoder.flush(_ => link.send(kept: 0)) catch _ {}
    }

    encoder.push(push.input.reading, push.input.contact, _ => push.link.send(kept: 0)) catch _ {}
  }

  for attempt in tries {
    match attempt.call {
      :flush => encoder.flush(_ => attempt.link.send(kept: 0)) catch _ {}
      :finish => encoder.finish(_ => attempt.link.send(kept: 0)) catch _ {}
    }
  }
}

// A push needs the link only when it has no room, and one that fails records nothing.
fn push_one(edit encoder: Encoder, edit packets: List<List<u8>>, input: Input, link: Link) {
  require not encoder.is_finished
  proved require packets == encoder.sent

  claim packets == encoder.sent and encoder.tuning == old encoder.tuning and not encoder.is_finished
  claim if link == :up { succeeds }
  claim if (old encoder).waiting() < 256 { succeeds and packets == old packets }
  claim if fails { encoder.pushed == old encoder.pushed }
  claim if succeeds {
    encoder.pushed.last() is some(newest)
      and encoder.pushed == old encoder.pushed + [newest]
      and is_record_of(newest, input)
  }

  encoder.push(input.reading, input.contact, bytes => keep(edit packets, bytes, link))
}

// What `flush` and `finish` claim of the packets that they note is true of the ones that arrive.
fn send_waiting(edit encoder: Encoder, edit packets: List<List<u8>>, attempt: Try) {
  proved require packets == encoder.sent

  claim packets == encoder.sent and encoder.pushed == old encoder.pushed
  claim encoder.tuning == old encoder.tuning
  claim encoder.is_finished == (old encoder.is_finished or attempt.call == :finish)
  claim if attempt.link == :up { succeeds }
  claim if succeeds {
    samples = coder.received(packets)
    samples.size == encoder.pushed.size
      and coder.are_faithful(samples, encoder.tuning, encoder.pushed)
  }

  match attempt.call {
    :flush => encoder.flush(bytes => {
      // That holds between any two packets.
      invariant packets == encoder.sent

      keep(edit packets, bytes, attempt.link)
    })
    :finish => encoder.finish(bytes => {
      // That holds between any two packets.
      invariant packets == encoder.sent

      keep(edit packets, bytes, attempt.link)
    })
  }
}

data LinkDown {}

fn Link.send(self, kept: Size) {
  if self is :down_at(packets) and kept >= packets { fail LinkDown {} }
}

fn keep(edit packets: List<List<u8>>, bytes: [u8], link: Link) {
  link.send(kept: packets.size)
  packets.push(bytes)
}

spec fn is_history_of(pushed: [coder.Pushed], inputs: [Input]) -> Bool {
  pushed.size == inputs.size
    and every number, sample in pushed { is_record_of(sample, inputs[number]) }
}

spec fn is_record_of(sample: coder.Pushed, input: Input) -> Bool {
  sample.reading == input.reading and sample.contact == input.contact
}

// ## Decoding

pub data Decoded { samples: List<Sample>, has_succeeded: Bool }

// Decodes any bytes, and keeps the samples that a caller really gets.
pub fn decode_all(bytes: [u8]) -> Decoded {
  spec all = decoder.packets_in(bytes)

  // It succeeds just if every packet is good and follows on, and then gives each sample once.
  claim result.has_succeeded == (decoder.is_undamaged(bytes) and decoder.is_unbroken(all))
  claim if result.has_succeeded { result.samples == decoder.once_each(all) }

  // Even if it fails, nothing comes from a packet that doesn't follow on.
  claim any count in 0..=all.size {
    decoder.is_unbroken(all[..count]) and result.samples == decoder.once_each(all[..count])
  }

  var samples = List<Sample>(), history = decoder.History {}, has_succeeded = true
  decoder.decode(bytes, edit history, sample => {
    // That holds between any two samples.
    invariant samples == history.visited

    samples.push(sample)
  }) catch _ {
    has_succeeded = false
  }

  prove all[..history.accepted.size] == history.accepted
  Decoded { samples, has_succeeded }
}

// `arrivals` has each of a recording's packets in order, once or more. They decode to the samples
// that `record` makes its claims about.
pub proof fn resent_recording_decodes(
  settings: Settings,
  pushes: [Push],
  tries: [Try],
  last: Try,
  arrivals: [List<u8>],
  bytes: [u8],
) {
  require pushes.size <= format.max_recording
  require bytes.size <= Size.max_items(), bytes == arrivals.flat_map(arrival => arrival)

  claim if record(settings, pushes, tries, last) returns made
      and arrivals.deduped() == made.packets {
    decode_all(bytes).has_succeeded and decode_all(bytes).samples == coder.received(made.packets)
  } by {
    each_arrival_is_read(arrivals, bytes)
    repeats_are_dropped(arrivals, decoder.packets_in(bytes))
  }
}

// No bytes can make decoding panic, allocate or go on forever.
pub fn decode(bytes: [u8]) {
  claim never panics
  claim never allocates
  claim terminates

  gyropack.decode(bytes, _ => {})
}

// The claims on `record` speak of `samples_in`, and this shows that it's what a loop over a packet
// gets.
pub fn read_all(bytes: [u8]) -> List<Sample> {
  claim if packet.samples_in(bytes) is some(samples) { succeeds and result == samples }

  var samples = List<Sample>()
  checked = Packet.read(bytes)
  for sample in checked.samples() {
    invariant samples + _rest.remaining() == checked.contents()

    samples.push(sample)
  }

  samples
}

// ## Salvaging

// Salvages any bytes, and keeps the packets that a loop really gets.
pub fn salvage(bytes: [u8]) -> List<Packet> {
  // Every good packet is given, unless it's spelled by one that is.
  claim every at in 0..bytes.size {
    if Packet.read(bytes[at..]) returns good { is_accounted_for(good, bytes, at, result) }
  }

  // Nothing else is given.
  claim every given in result {
    any at in 0..bytes.size { Packet.read(bytes[at..]) returns good and given == good }
  }

  // These are the packets that `report_all` makes its claims about.
  claim result == Packet.salvage(bytes).remaining()

  // A packet that was sent again comes back only once.
  claim every at in 1..result.size { result[at] != result[at - 1] }

  claim never panics

  var packets = List<Packet>()
  for found in Packet.salvage(bytes) {
    invariant packets + _rest.remaining() == Packet.salvage(bytes).remaining()
    invariant _rest.bytes == bytes and _rest.latest == packets.last()
    invariant every at in 0.._rest.passed() {
      if Packet.read(bytes[at..]) returns good { is_accounted_for(good, bytes, at, packets) }
    }

    packets.push(found)
  }

  packets
}

spec fn is_accounted_for(good: Packet, bytes: [u8], at: Size, given: [Packet]) -> Bool {
  given.has(good) or any outer in given { packet.is_spelled_by(outer, bytes, at) }
}

// ## Reports

pub data Reported { findings: List<Finding>, has_succeeded: Bool }

// Reports on any bytes, and keeps the findings that a caller really gets.
pub fn report_all(bytes: [u8], gauge: steps.Gauge) -> Reported {
  spec all = Packet.salvage(bytes).remaining()

  // It succeeds just if each packet that's salvaged follows on, or comes after a gap.
  claim result.has_succeeded == report.is_in_order(all)

  // It gives the whole report of the packets before the first that's out of place, if there is one.
  claim any count in 0..=all.size {
    report.is_in_order(all[..count])
      and (count == all.size or not report.is_in_order(all[..count + 1]))
      and steps.is_report_of(result.findings, report.samples_of(all[..count]), gauge)
  }

  var findings = List<Finding>(), history = report.History {}, has_succeeded = true
  report.report(bytes, gauge, edit history, finding => {
    // That holds between any two findings.
    invariant identical(findings, history.visited)

    findings.push(finding)
  }) catch _ {
    has_succeeded = false
  }

  prove all[..history.accepted.size] == history.accepted
  Reported { findings, has_succeeded }
}

// No bytes or settings can make a report panic, allocate or go on forever.
pub fn report_steps(bytes: [u8], settings: ReportSettings) {
  claim never panics
  claim never allocates
  claim terminates

  gyropack.report_steps(bytes, settings, _ => {})
}

// ## How the three readers agree

// Wherever decoding succeeds, salvaging gives just the same samples, and the report has no gap and
// no failure.
pub proof fn what_decodes_is_salvaged(bytes: [u8], gauge: steps.Gauge) {
  require bytes.size <= Size.max_items(), decode_all(bytes).has_succeeded

  claim report.samples_of(salvage(bytes)) == decode_all(bytes).samples
  claim report_all(bytes, gauge).has_succeeded
  claim every finding in report_all(bytes, gauge).findings { finding is :step(_) }

  all = decoder.packets_in(bytes)
  salvage_goes_by_sizes(Packet.salvage(bytes), [])
  each_follows_once(all)
  samples_follow_on(all.deduped())
  steps.no_gap_is_made_up(
    report_all(bytes, gauge).findings,
    report.samples_of(all.deduped()),
    gauge,
  )
}
