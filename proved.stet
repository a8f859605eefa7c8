// This file is only here for its proofs, and the package's users can't import it. A claim about a
// function that takes a closure needs a call to be checked on, and these make those calls. `record`
// follows a whole recording, from the readings to the bytes that a reader gets.

import ./decoder
import ./encoder as coder
import ./format
import ./gyropack { Contact, Encoder, Finding, Packet, Reading, ReportSettings, Sample, Settings }
import ./packet
import ./report
import ./settings as settings_file
import ./steering
import ./steps

part proofs/proved

data LinkDown {}

// Stands in for a radio, which may fail.
fn send(bytes: [u8], is_up: Bool) {
  if not is_up or bytes.is_empty() { fail LinkDown {} }
}

// The two calls that send every sample that's waiting.
pub type Call = flush | finish

// Each input says whether the link is up for its `push`, and for each flush that comes before that.
pub fn encode(
  settings: Settings,
  inputs: [(Reading, Contact?, Bool, List<Bool>)],
  ends: [(Call, Bool)],
) {
  require inputs.size <= format.max_recording

  claim never panics except [
    steering.out_of_reach,
    steering.finest_code_missed,
    settings_file.chord_for,
    settings_file.count_scale,
    settings_file.digits_and_exponent,
  ]
  claim never allocates
  claim terminates

  var encoder = Encoder.new(settings)
  for (reading, contact, is_up, flushes) in inputs {
    for is_up_for_flush in flushes {
      encoder.flush(bytes => send(bytes, is_up_for_flush)) catch _ {}
    }

    encoder.push(reading, contact, bytes => send(bytes, is_up)) catch _ {}
  }

  for (call, is_up) in ends {
    match call {
      :flush => encoder.flush(bytes => send(bytes, is_up)) catch _ {}
      :finish => encoder.finish(bytes => send(bytes, is_up)) catch _ {}
    }
  }
}

// `accepted` has the inputs whose `push` succeeded.
pub type Recording { encoder: Encoder, packets: List<List<u8>>, accepted: List<Input> }

type Input = (Reading, Contact?)

// The link goes down once it has carried this many packets in all, or never if this is none.
type Cut = Size?

// Records over a link that may be down at any sample, and keeps the bytes that it was really given.
// Each input lists the flushes that come before its `push`. After them all come the calls in
// `tries`, and then the `last` one.
pub fn record(
  settings: Settings,
  inputs: [(Input, Bool, List<Cut>)],
  tries: [(Call, Cut)],
  last: Call,
  is_up_at_end: Bool,
) -> Recording {
  require inputs.size <= format.max_recording

  // Nothing is refused but bad settings, and a push while the link is down.
  claim if Encoder.new(settings) succeeds and is_up_at_end { succeeds }
  claim if succeeds and every input in inputs { input.1 } {
    result.accepted == inputs.map(input => input.0)
  }

  // Each packet can be read by itself, and keeps to the sizes that were asked for.
  claim if succeeds {
    every bytes in result.packets {
      bytes.size <= settings.packet_size
        and packet.samples_in(bytes) is some(samples)
        and samples.size <= settings.packet_samples
    }
  }

  // Each packet starts where the one before it ended.
  claim if succeeds { coder.are_joined(result.packets) }

  // Every sample comes back once and in order, with its own marker.
  claim if succeeds {
    samples = coder.received(result.packets)
    samples.size == result.accepted.size and every number, sample in samples {
      sample.number == number and sample.contact == result.accepted[number].1
    }
  }

  // Its orientation is within its limit of the encoder's sum of the readings.
  claim if succeeds {
    coder.are_faithful(coder.received(result.packets), result.encoder.tuning, result.encoder.pushed)
      and is_history_of(result.encoder.pushed, result.accepted)
  }

  var encoder = Encoder.new(settings), packets = List<List<u8>>(), accepted = List<Input>()
  for ((reading, contact), is_up, flushes) in inputs {
    invariant packets == encoder.sent and is_history_of(encoder.pushed, accepted)

    for cut in flushes {
      send_waiting(edit encoder, edit packets, :flush, cut) catch _ {}
    }

    push_one(edit encoder, edit packets, (reading, contact), is_up) catch _ { continue }
    accepted.push((reading, contact))
  }

  for (call, cut) in tries {
    send_waiting(edit encoder, edit packets, call, cut) catch _ {}
  }

  send_waiting(edit encoder, edit packets, last, if is_up_at_end { none } else { 0 })
  Recording { encoder, packets, accepted }
}

fn push_one(edit encoder: Encoder, edit packets: List<List<u8>>, input: Input, is_up: Bool) {
  require not encoder.is_finished
  proved require packets == encoder.sent

  claim packets == encoder.sent and encoder.tuning == old encoder.tuning and not encoder.is_finished
  claim if is_up { succeeds }
  claim if (old encoder).waiting() < 256 { succeeds and packets == old packets }
  claim if fails { encoder.pushed == old encoder.pushed }
  claim if succeeds {
    encoder.pushed.last() is some(newest)
      and encoder.pushed == old encoder.pushed + [newest]
      and (newest.reading, newest.contact) == input
  }

  encoder.push(input.0, input.1, bytes => keep(edit packets, bytes, is_up))
}

// What `flush` and `finish` claim of the packets that they note is true of the ones that arrive.
fn send_waiting(edit encoder: Encoder, edit packets: List<List<u8>>, call: Call, cut: Cut) {
  proved require packets == encoder.sent

  claim packets == encoder.sent and encoder.pushed == old encoder.pushed
  claim encoder.tuning == old encoder.tuning
  claim encoder.is_finished == (old encoder.is_finished or call == :finish)
  claim if cut is none { succeeds }
  claim if succeeds {
    samples = coder.received(packets)
    samples.size == encoder.pushed.size
      and coder.are_faithful(samples, encoder.tuning, encoder.pushed)
  }

  match call {
    :flush => encoder.flush(bytes => {
      // That holds between any two packets.
      invariant packets == encoder.sent

      keep(edit packets, bytes, packets.size < (cut else Int.max_value()))
    })
    :finish => encoder.finish(bytes => {
      // That holds between any two packets.
      invariant packets == encoder.sent

      keep(edit packets, bytes, packets.size < (cut else Int.max_value()))
    })
  }
}

spec fn is_history_of(pushed: [coder.Pushed], inputs: [Input]) -> Bool {
  pushed.size == inputs.size
    and every number, sample in pushed { (sample.reading, sample.contact) == inputs[number] }
}

fn keep(edit packets: List<List<u8>>, bytes: [u8], is_up: Bool) {
  if not is_up { fail LinkDown {} }
  packets.push(bytes)
}

// The claims above speak of `samples_in`, and this shows that it's what a loop over a packet gets.
pub fn read_all(bytes: [u8]) -> List<Sample> {
  claim if packet.samples_in(bytes) is some(samples) { succeeds and result == samples }

  var samples = List<Sample>()
  checked = Packet.read(bytes)
  for sample in checked.samples() {
    invariant samples + _rest.remaining() == checked.contents()

    samples.push(sample)
  }

  samples
}

pub fn decode(bytes: [u8]) {
  claim never panics
  claim never allocates
  claim terminates

  gyropack.decode(bytes, _ => {})
}

// The samples that the decoder notes are the ones that a caller really gets. It returns those, and
// whether the decoding succeeded.
pub fn decode_all(bytes: [u8]) -> (List<Sample>, Bool) {
  spec all = decoder.packets_in(bytes)
  claim result.1 == (decoder.is_undamaged(bytes) and decoder.is_unbroken(all))
  claim if result.1 { result.0 == decoder.once_each(all) }

  // Even if it fails, nothing comes from a packet that doesn't follow on.
  claim any count in 0..=all.size {
    decoder.is_unbroken(all[..count]) and result.0 == decoder.once_each(all[..count])
  }

  var samples = List<Sample>(), history = decoder.History {}, has_succeeded = true
  decoder.decode(bytes, edit history, sample => {
    // That holds between any two samples.
    invariant samples == history.visited

    samples.push(sample)
  }) catch _ {
    has_succeeded = false
  }

  prove all[..history.accepted.size] == history.accepted
  (samples, has_succeeded)
}

// `arrivals` has each of a recording's packets in order, once or more. They decode to the samples
// that `record` makes its claims about.
pub proof fn resent_recording_decodes(
  settings: Settings,
  inputs: [(Input, Bool, List<Cut>)],
  tries: [(Call, Cut)],
  last: Call,
  arrivals: [List<u8>],
  bytes: [u8],
) {
  require inputs.size <= format.max_recording
  require bytes.size <= Size.max_items(), bytes == arrivals.flat_map(arrival => arrival)

  claim if record(settings, inputs, tries, last, true) returns made
      and arrivals.deduped() == made.packets {
    decode_all(bytes) == (coder.received(made.packets), true)
  } by {
    each_arrival_is_read(arrivals, bytes)
    repeats_are_dropped(arrivals, decoder.packets_in(bytes))
  }
}

// What Salvage claims of each step holds for a whole loop.
pub fn salvage(bytes: [u8]) -> List<Packet> {
  claim every at in 0..bytes.size {
    if Packet.read(bytes[at..]) returns good { is_accounted_for(good, bytes, at, result) }
  }

  claim every given in result {
    any at in 0..bytes.size { Packet.read(bytes[at..]) returns good and given == good }
  }

  // These are the packets that `report_all` makes its claims about.
  claim result == Packet.salvage(bytes).remaining()

  // A packet that was sent again comes back only once.
  claim every at in 1..result.size { result[at] != result[at - 1] }

  claim never panics

  var packets = List<Packet>()
  for found in Packet.salvage(bytes) {
    invariant packets + _rest.remaining() == Packet.salvage(bytes).remaining()
    invariant _rest.bytes == bytes and _rest.latest == packets.last()
    invariant every at in 0.._rest.passed() {
      if Packet.read(bytes[at..]) returns good { is_accounted_for(good, bytes, at, packets) }
    }

    packets.push(found)
  }

  packets
}

spec fn is_accounted_for(good: Packet, bytes: [u8], at: Size, given: [Packet]) -> Bool {
  given.has(good) or any outer in given { packet.is_spelled_by(outer, bytes, at) }
}

pub fn report_steps(bytes: [u8], settings: ReportSettings) {
  claim never panics
  claim never allocates
  claim terminates

  gyropack.report_steps(bytes, settings, _ => {})
}

// The findings that the report notes are the ones that a caller really gets. It returns those, and
// whether the report succeeded.
pub fn report_all(bytes: [u8], gauge: steps.Gauge) -> (List<Finding>, Bool) {
  spec all = Packet.salvage(bytes).remaining()
  claim result.1 == report.is_in_order(all)

  // They're the whole report of the packets before the first that's out of place, if there is one.
  claim any count in 0..=all.size {
    report.is_in_order(all[..count])
      and (count == all.size or not report.is_in_order(all[..count + 1]))
      and steps.is_report_of(result.0, report.samples_of(all[..count]), gauge)
  }

  var findings = List<Finding>(), history = report.History {}, has_succeeded = true
  report.report(bytes, gauge, edit history, finding => {
    // That holds between any two findings.
    invariant identical(findings, history.visited)

    findings.push(finding)
  }) catch _ {
    has_succeeded = false
  }

  prove all[..history.accepted.size] == history.accepted
  (findings, has_succeeded)
}

// Wherever decoding succeeds, salvaging gives just the same samples, and the report has no gap and
// no failure.
pub proof fn what_decodes_is_salvaged(bytes: [u8], gauge: steps.Gauge) {
  require bytes.size <= Size.max_items(), decode_all(bytes).1

  claim report.samples_of(salvage(bytes)) == decode_all(bytes).0
  claim report_all(bytes, gauge).1
  claim every finding in report_all(bytes, gauge).0 { finding is :step(_) }

  all = decoder.packets_in(bytes)
  salvage_goes_by_sizes(Packet.salvage(bytes), [])
  each_follows_once(all)
  samples_follow_on(all.deduped())
  steps.no_gap_is_made_up(report_all(bytes, gauge).0, report.samples_of(all.deduped()), gauge)
}
