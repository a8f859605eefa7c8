import codec
import sha256
import sim
import tasks
import ./demo/walk { Walk }
import ./format
import ./helpers/limits { expect_to_hold, tight_samples }
import ./helpers/link { Fate, Link }
import ./helpers/movements {
  Input, Stretch, Stretches, inputs_of, marked, shaking, steady, strides, unmarked,
}
import ./helpers/packets { from_hex, resealed }
import ./helpers/readers {
  Stopped, decode_all, decode_outcome, findings_in, outline, runs_of, salvage_all,
}
import ./helpers/recordings {
  Choices, Limit, Rate, common_sensor, encode, in_tenths, in_tenths_by_hundreds,
}
import ./plain

fn expect_faithful(settings: Settings, inputs: [Input]) {
  expect_to_hold(encode(settings, inputs), settings, inputs)
}

test "any movement decodes to within the limit" (choices: Choices, stretches: Stretches) {
  expect_faithful(choices.settings(), inputs_of(stretches))
}

test "the most violent shaking decodes to within the limit" {
  (rate, limit) = (each(Rate.all), each(Limit.all))
  choices = Choices { rate, limit, packet_size: 64, packet_samples: 4096 }
  expect_faithful(choices.settings(), shaking(600))
}

test "swinging between the ends of the scale decodes to within the limit" {
  choices = Choices { rate: :slowest, limit: each(Limit.all), packet_size: 64, packet_samples: 99 }
  period = each(1, 2, 7)
  inputs: List<Input> = List.filled_by(300, i => {
    count = if i / period % 2 == 0 { i16.min_value() } else { i16.max_value() }
    (Reading { x: count, y: count, z: count }, none)
  })

  expect_faithful(choices.settings(), inputs)
}

// Rounding each reading by itself would lose all of this turn.
test "a creep of one count isn't lost" {
  settings = Settings { ..common_sensor, limit_degrees: 0.05 }
  expect_faithful(settings, List.filled(20_000, (Reading { x: 1, y: 0, z: -1 }, none)))
}

// The encoder once started each packet from its rounded header. In a slow turn the rounding always
// went the same way, and the sum of the turns left the limit.
test "the rounding in headers doesn't build up" {
  settings = Settings {
    ..common_sensor,
    samples_per_second: 32_000.0,
    samples_before_contact: 0,
    samples_after_contact: 136,
    contact_limit_degrees: 0.001,
    packet_size: 64,
    packet_samples: 2,
  }

  inputs = inputs_of([
    Stretch { reading: Reading { x: 0, y: 1, z: 1 }, extra_samples: 0, contact: none },
    Stretch { reading: Reading { x: -7, y: 0, z: 0 }, extra_samples: 144, contact: none },
    Stretch { reading: Reading { x: -16, y: 0, z: 1 }, extra_samples: 38, contact: :landing },
    Stretch { reading: Reading { x: 30, y: 64, z: 0 }, extra_samples: 138, contact: :landing },
    Stretch { reading: Reading { x: 0, y: 0, z: 0 }, extra_samples: 1, contact: none },
    Stretch { reading: Reading { x: 19, y: 40, z: 128 }, extra_samples: 136, contact: :takeoff },
  ])

  expect_faithful(settings, inputs)
}

test "recordings that end around the edge of the lookahead or of a packet come back whole" {
  settings = Settings { ..common_sensor, packet_samples: each(1, 128, 256) }
  expect_faithful(settings, shaking(each(0, 1, 255, 256, 257, 512)))
}

// In violent shaking, a sample that has the loose limit is nearly always far outside the tight one.
test "the contact limit holds for just the samples that were asked for" {
  (before, after) = each((0, 0), (1, 1), (20, 40), (255, 0), (0, 300))
  settings = Settings {
    ..common_sensor,
    contact_limit_degrees: 0.001,
    samples_before_contact: before,
    samples_after_contact: after,
  }

  inputs = marked(unmarked(shaking(900)), [], [400])
  expect_faithful(settings, inputs)

  expect tight_samples(encode(settings, inputs), settings, inputs)
    == List.filled_by(before + 1 + after, i => 400 - before + i)
}

test "every sample can have a marker, and a window can be endless" {
  inputs: List<Input> = shaking(300).map(((reading, _)) => {
    (reading, if reading.x > 0 { :landing } else { :takeoff })
  })

  expect_faithful(
    Settings { ..common_sensor, samples_after_contact: each(0, Int.max_value()) },
    inputs,
  )
}

test "racewalking decodes to within the limit, in under 1.5 bits a sample" {
  var shoe = Walk.new(each(1, 2))
  inputs = List.filled_by(10_000, _ => shoe.next())
  settings = Settings { ..common_sensor, contact_limit_degrees: 0.1 }
  expect_faithful(settings, inputs)
  expect 8 * encode(settings, inputs).sum(bytes => bytes.size) < 3 * inputs.size / 2
}

test "standing still costs only headers" {
  packets = encode(common_sensor, List.filled(5000, (Reading { x: 0, y: 0, z: 0 }, none)))
  expect packets.map(bytes => bytes.size) == [30, 30]
}

test "a send that fails can be tried again, and nothing is lost or repeated" {
  inputs = shaking(600)
  packets = encode(common_sensor, inputs)
  var link = Link { fates: packets.flat_map(_ => [Fate.lost, :lost, :delivered].list()) }
  var coder = link.record(common_sensor, inputs)

  coder.finish(bytes => link.send(bytes))
  expect link.arrived == packets and link.tried.size == 3 * packets.size
}

test "a push after the end panics, even if the end couldn't be sent" {
  sim.allow_panics(1)
  var coder = Encoder.new(common_sensor)
  for (reading, contact) in shaking(each(0, 1, 300)) {
    coder.push(reading, contact, _ => {})
  }

  expect push_one_more(coder) succeeds

  var link = Link { fates: [each(Fate.delivered, :lost)] }
  coder.finish(bytes => link.send(bytes)) catch _ {}
  expect push_one_more(coder) fails tasks.StopReport { reason: :panic, .. }
}

fn push_one_more(coder: Encoder) {
  tasks.isolated(() => {
    var spare = copy coder
    spare.push(Reading { x: 0, y: 0, z: 0 }, none, _ => {})
  })
}

test "decoding can start at any packet, and gives the same samples" {
  packets = encode(common_sensor, shaking(200))
  whole = decode_all(packets.join([]))
  expect whole.size == 200 and decode_all([]).is_empty()
  for first, bytes in packets {
    expect decode_all(packets[first..].join([])) == whole[Packet.read(bytes).first_sample..]
  }
}

// Coaches keep their recordings, so these bytes have to go on meaning the same. The expected values
// are from a separate decoder, which was written from the layout in format.stet.
test "a stored recording still decodes to the same samples" {
  first =
    "d12d0000000000001e0000000040000000000000000000000000111aa234ad860b0ac25a2fe6674a01cac3b416"
  second =
    "d12f001e000000001e005c299f3f2c24d6042b6505034cc907fc13029c400f9891124646d02953d5e56a004138a560"
  samples = decode_all(from_hex([first, second]))
  expect samples.size == 60 and samples.count(sample => sample.contact is not none) == 2
  expect samples[20].contact == :landing and samples[45].contact == :takeoff
  expect samples[30].turn == Turn { x: 0, y: 0, z: 0 }
  expect samples[59].turn == Turn { x: -5_177_344, y: 6_651_904, z: -2_916_352 }

  middle = [0.9940894508263356, 0.07557014782833399, 0.047204296064263934, -0.06202476074983188]
  end = [0.9741189209508663, 0.010552693870817174, 0.19822779536008067, -0.10810508475269516]
  expect plain.degrees_between(samples[29].orientation.quaternion(), middle) < 1e-12
  expect plain.degrees_between(samples[59].orientation.quaternion(), end) < 1e-12
}

test "a packet that's lost, out of order or damaged is reported" {
  [a, b, c] = encode(Settings { ..common_sensor, packet_samples: 10 }, shaking(30))[..] else {
    panic("there should be three packets")
  }

  expect decode_all(a + c) fails BadRecording.out_of_sequence(a.size, 10, 20)
  expect decode_all(a + b + a) fails BadRecording.out_of_sequence(a.size + b.size, 20, 0)
  expect decode_all(a + b[..40]) fails BadRecording.damaged(a.size, :truncated)

  problem = BadRecording.damaged(7, :bad_checksum)
  expect "{problem}" == "at byte 7, the packet's checksum is wrong"
}

test "damage costs only the packet that it's in" (place: u16, flip: u8, is_dropped: Bool) {
  packets = encode(Settings { ..common_sensor, packet_samples: 10 }, shaking(50))
  var bytes = packets.join([])
  whole = decode_all(bytes)

  var at = Int(place) % bytes.size, hit = 0
  if is_dropped { _ = bytes.remove(at) } else { bytes[at] ^= max(flip, 1) }
  while at >= packets[hit].size { (at, hit) = (at - packets[hit].size, hit + 1) }

  expect salvage_all(bytes) == whole.filter(sample => sample.number / 10 != hit)
}

const lookalikes = find_lookalikes()

// Returns four packets in a row. The second ends with the byte that starts every packet.
fn find_lookalikes() -> List<List<u8>> {
  packets = encode(Settings { ..common_sensor, packet_samples: 2 }, shaking(3000))
  at = packets[1..].find_where(bytes => bytes.last() == format.version) else panic("none ends so")
  packets[at..at + 4]
}

test "a packet that loses its last byte doesn't cost the next one" {
  (a, b) = (lookalikes[1], lookalikes[2])
  expect salvage_all(a[..a.size - 1] + b) == decode_all(a + b)
}

test "a send that fails after its bytes have gone out doesn't repeat any samples" {
  inputs = shaking(300)
  packets = encode(common_sensor, inputs)
  var link = Link { fates: packets.flat_map(_ => [Fate.unacknowledged, :delivered].list()) }
  _ = link.record(common_sensor, inputs)
  expect link.arrived.size == 2 * packets.size

  saved = salvage_all(link.arrived.join([]))
  expect saved.size == inputs.size
  expect saved == decode_all(packets.join([]))
}

test "any recording decodes whole, however often its packets are sent again" (
  choices: Choices,
  stretches: Stretches,
  is_unacknowledged: List<Bool>,
) {
  (settings, inputs) = (choices.settings(), inputs_of(stretches))
  var link = Link {
    fates: is_unacknowledged.map(is_so => if is_so { Fate.unacknowledged } else { :delivered }),
  }

  _ = link.record(settings, inputs)

  samples = decode_all(link.arrived.join([]))
  expect samples.size == inputs.size
  expect samples == encode(settings, inputs).flat_map(bytes => Packet.read(bytes).samples().list())
}

// What arrives from one try at sending a packet.
type Arrival = whole | without_end(u8) | without_start(u8) | flipped(u8) | junk(u8)

fn Arrival.of(self, bytes: [u8]) -> List<u8> {
  match self {
    :whole => bytes
    :without_end(count) => bytes.first_items(max(bytes.size - 1 - count, 0))
    :without_start(count) => bytes.last_items(max(bytes.size - 1 - count, 0))
    :flipped(place) => {
      var damaged = copy bytes
      damaged[Int(place) % bytes.size] ^= u8(1) << (place % 8)
      damaged
    }
    :junk(byte) => [byte]
  }
}

// A packet with no tries is lost.
type Tries = List<Arrival> where it.size <= 3

fn received_after(tries: [Tries; 4]) -> List<u8> {
  var received = List<u8>()
  for at, bytes in lookalikes {
    for arrival in tries[at] { received.extend(arrival.of(bytes)) }
  }

  received
}

test "whatever a link does, each packet that arrives whole is salvaged once" (tries: [Tries; 4]) {
  received = received_after(tries)
  expected = lookalikes.filter(bytes => received.contains(bytes)).map(bytes => Packet.read(bytes))
  expect Packet.salvage(received).list() == expected
}

test "whatever a link does, decode stops at just the first fault" (tries: [Tries; 4], whole: u8) {
  // A fault is likelier to come late if some packets are sure to arrive, up to three times each.
  var lucky = copy tries
  for at in 0..whole % 5 {
    lucky[at] = List.filled(max(tries[at].size, 1), Arrival.whole)
  }

  received = received_after(lucky)

  var expected = List<Sample>(), at = 0, next: Int? = none, stray: Int? = none
  while lookalikes.find_where(bytes => received[at..].starts_with(bytes)) is some(found) {
    if found == (next else found) {
      expected.append(Packet.read(lookalikes[found]).samples().list())
    } else if next != found + 1 {
      stray = found
      break
    }

    (at, next) = (at + lookalikes[found].size, found + 1)
  }

  (visited, problem) = decode_outcome(received)
  if stray is some(found) {
    wanted = expected[expected.size - 1].number + 1
    expect problem == :out_of_sequence(at, wanted, Packet.read(lookalikes[found]).first_sample)
  } else if at < received.size {
    expect problem is some(:damaged(place, _)) and place == at
  } else {
    expect problem is none
  }

  expect visited == expected
}

test "a visitor's failure stops the decoding, and reaches the caller" {
  (last, received) = (each(1..=8), lookalikes.join([]))
  var visits = 0
  expect decode(received, _ => {
    visits += 1
    if visits == last { fail Stopped {} }
  }) fails Stopped {}

  expect visits == last
}

// These are README.md's settings, with short packets.
const by_hundreds = Settings { ..common_sensor, contact_limit_degrees: 0.1, packet_samples: 100 }

fn three_packets(inputs: [Input]) -> [List<u8>; 3] {
  [a, b, c] = encode(by_hundreds, inputs)[..] else panic("there should be three packets")
  [a, b, c]
}

fn left_shoe() -> [List<u8>; 3] { three_packets(marked(steady(300, 0, 1638, 0), [150], [250])) }

fn right_shoe() -> [List<u8>; 3] { three_packets(steady(300, 1638, 0, 0)) }

test "decode passes over a packet that was sent again" {
  [a, b, c] = left_shoe()
  expect (a.size, b.size, c.size) == (35, 39, 42)

  whole = decode_all(a + b + c)
  expect whole.map(sample => sample.number) == List.filled_by(300, number => number)
  expect whole.count(sample => sample.contact is not none) == 2
  expect whole[150].contact == :landing and whole[250].contact == :takeoff

  expect decode_all(a + b + b + c) == whole
  expect decode_all(a + a + a + b + c + c) == whole
  expect decode_all(b + b + c) == whole[100..]
}

test "a repeat hides no loss or damage, and only the packet just before can be repeated" {
  ([a, b, c], [_, y, _]) = (left_shoe(), right_shoe())
  var flipped = copy b
  flipped[b.size - 1] ^= 1

  (received, problem, count) = each<(List<u8>, BadRecording, Size)>(
    (a + a + c, :out_of_sequence(70, 100, 200), 100),
    (a + b + a + c, :out_of_sequence(74, 200, 0), 200),
    (a + b + y + c, :out_of_sequence(74, 200, 100), 200),
    (a + b + flipped + c, :damaged(74, :bad_checksum), 200),
  )

  expect decode_outcome(received) == (decode_all(a + b + c)[..count].list(), problem)
}

test "a packet that differs from the one before in any bit isn't taken for a repeat" {
  [_, b, _] = left_shoe()
  for bit in 0..8 * (b.size - 4) {
    var other = copy b
    other[bit / 8] ^= u8(1) << (bit % 8)
    expect decode_all(b + resealed(other)) fails BadRecording(_)
  }
}

test "decode stops at another shoe's packet" {
  ([a, b, c], [_, y, z]) = (left_shoe(), right_shoe())
  (received, at, count) = each((a + y + c, 35, 100), (a + b + b + z, 113, 200))

  (visited, some(problem)) = decode_outcome(received) else panic("the packet was accepted")
  expect "{problem}" == "at byte {at}, the foot angle doesn't follow on"
  expect visited == decode_all(a + b + c)[..count]
}

test "decode stops at a shoe that's only a count faster" {
  settings = Settings { ..by_hundreds, limit_degrees: 0.001, contact_limit_degrees: 0.001 }
  mine = encode(settings, steady(200, 0, 1638, 0))[0]
  other = encode(settings, steady(200, 0, 1639, 0))[1]

  (visited, some(problem)) = decode_outcome(mine + other) else panic("the packet was accepted")
  expect "{problem}" == "at byte {mine.size}, the foot angle doesn't follow on"
  expect visited.size == 100 and visited == decode_all(mine)
}

test "a packet whose numbers and angle are both wrong fails for its numbers" {
  ([a, _, _], [_, _, z]) = (left_shoe(), right_shoe())
  expect decode_all(a + z) fails BadRecording.out_of_sequence(35, 100, 200)
}

// README.md gives these two limits.
test "another shoe's packet gets past salvage, and past decode if both have stood still" {
  ([a, _, c], [_, y, _]) = (left_shoe(), right_shoe())
  expect Packet.salvage(a + y + c).list() == [Packet.read(a), Packet.read(y), Packet.read(c)]

  [still, _, _] = three_packets(steady(300, 0, 0, 0))
  [_, second, third] = three_packets(steady(200, 0, 0, 0) + steady(100, 1638, 0, 0))
  expect decode_all(still + second + third).size == 300
}

// The orientation that's in a packet's header.
fn start_of(bytes: [u8]) -> plain.Quaternion {
  var start = plain.unrotated
  for i in 0..4 {
    start[i] = F64(i32.wrap(bytes.load_le32(10 + 4 * i))) / F64(1 << 30)
  }

  start
}

fn with_start(take bytes: List<u8>, start: plain.Quaternion) -> List<u8> {
  for i, part in start {
    rounded = (part * F64(1 << 30)).round().to_int() else panic("the part isn't finite")
    bytes.store_le32(10 + 4 * i, u32.wrap(rounded))
  }

  resealed(bytes)
}

// Checks what decode makes of some good packets against the rules, in floating point.
fn expect_to_follow_on(arrivals: [List<u8>]) {
  var expected = List<Sample>(), problem: BadRecording? = none, at = 0
  for index, bytes in arrivals {
    if index == 0 or bytes != arrivals[index - 1] {
      samples = Packet.read(bytes).samples().list()
      if expected.last() is some(last) {
        jump = plain.degrees_between(start_of(bytes), last.orientation.quaternion())
        if samples[0].number != last.number + 1 {
          problem = :out_of_sequence(at, last.number + 1, samples[0].number)
        } else if jump > 0.0001 {
          problem = :angle_jump(at)
        } else if jump > 0.0001 - 1e-9 {
          return  // So near the limit, rounding may refuse a packet.
        }
      }

      if problem is not none { break }
      expected.append(samples)
    }

    at += bytes.size
  }

  expect decode_outcome(arrivals.join([])) == (expected, problem)
}

// A packet from one of two shoes, and how far on it is from the last to arrive.
data Pick { is_left: Bool, step: Int where -1 <= it <= 2 }

test "however two shoes' packets are mixed, decode stops at the first that doesn't follow on" (
  limit: Limit,
  left: [Reading; 8],
  right: [Reading; 8],
  picks: List<Pick>,
) {
  settings = Choices { rate: :common, limit, packet_size: 244, packet_samples: 2 }.settings()
  lefts = encode(settings, left.map(reading => (reading, none)))
  rights = encode(settings, right.map(reading => (reading, none)))

  var arrivals = [lefts[0]].list(), index = 0
  for pick in picks {
    index = (index + pick.step).floor_mod(4)
    arrivals.push(if pick.is_left { lefts[index] } else { rights[index] })
  }

  expect_to_follow_on(arrivals)
}

// This is in ten-millionths of a degree, so the limit is at 1,000.
type Nudge = Int where -1200 <= it <= 1200

// A quaternion and its negation are the same orientation.
test "a packet may start up to 0.0001 degrees away, about any axis and with either sign" (
  reading: Reading,
  nudge: [Nudge; 3],
  is_negated: Bool,
) {
  [a, b, _] = three_packets(steady(300, reading.x, reading.y, reading.z))
  [x, y, z] = nudge
  var start = plain.turned(start_of(b), [F64(x) * 1e-7, F64(y) * 1e-7, F64(z) * 1e-7])
  if is_negated {
    for edit part in start { part = -part }
  }

  expect_to_follow_on([a, with_start(b, start)])
}

// A header's part of 937 is 0.0000999983 degrees, and one of 938 is 0.000100105.
test "the limit on a jump is as exact as a header is" {
  [a, b, _] = three_packets(steady(300, 0, 0, 0))
  (w, axis, unit) = (each(1.0, -1.0), each(1..=3), each(1.0, -1.0) / F64(1 << 30))
  var start = [w, 0.0, 0.0, 0.0]
  start[axis] = 937.0 * unit
  expect decode_all(a + with_start(b, start)).size == 200
  start[axis] = 938.0 * unit
  expect decode_all(a + with_start(b, start)) fails BadRecording.angle_jump(a.size)
}

// Rounding has longest to build up in the longest packets, and most headers to round in the
// shortest.
test "a fast turn follows on from packet to packet, whatever their length" {
  (samples, packet_samples) = each((200_000, 65_535), (3000, 1))
  limits = Settings { ..common_sensor, limit_degrees: 10.0, contact_limit_degrees: 10.0 }
  settings = Settings { ..limits, packet_size: 4096, packet_samples }
  packets = encode(settings, steady(samples, 30_000, -20_000, 9000))

  whole = decode_all(packets.join([]))
  expect whole.size == samples
  expect decode_all(packets.flat_map(bytes => bytes + bytes)) == whole
}

// How many packets and bytes there are, and the last four of those.
fn fingerprint(packets: [List<u8>]) -> (Int, Int, Text) {
  bytes = packets.join([])
  (packets.size, bytes.size, codec.hex(bytes.last_items(4)))
}

test "three strides that aren't flushed have the bytes that they always had" {
  expect fingerprint(encode(in_tenths, strides(3))) == (1, 115, "142c292d")
  expect fingerprint(encode(in_tenths_by_hundreds, strides(3))) == (18, 631, "fdd49294")
}

// The digests are from the encoder as it was before it had a flush.
test "shaking that isn't flushed has the bytes that it always had" {
  base = Choices { rate: :common, limit: :common, packet_size: 244, packet_samples: 255 }
  (choices, digest) = each(
    (base, "47de806681a8c821"),
    (
      Choices { ..base, rate: :slowest, limit: :widest, before: 255, packet_size: 64 },
      "b90902ed4ef5102c",
    ),
    (Choices { ..base, rate: :low, limit: :finest, packet_samples: 1 }, "25856e7ac810640b"),
    (
      Choices { rate: :high, limit: :fine, before: 1, packet_size: 4096, packet_samples: 99 },
      "278ef87989acaacb",
    ),
  )

  bytes = encode(choices.settings(), shaking(2000)).join([])
  expect codec.hex(sha256.sha256(bytes)[..8]) == digest
}

// These markers' codes spell a good packet inside the first of the two that are sent.
fn spelled_packets() -> List<List<u8>> {
  landings = [0, 29, 2611, 2669, 2674, 3313, 3314, 3327, 3344, 3383, 3409, 3537, 4200]
  takeoffs = [25, 28, 2612, 2689, 2695, 2846, 2854, 3342, 3352, 3375, 3486, 3502, 4500]
  packets = encode(in_tenths, marked(steady(5000, 0, 0, 0), landings, takeoffs))
  expect runs_of(packets) == [(0, 4095), (4096, 4999)]
  expect Packet.find(packets[0][1..]) is not none
  packets
}

fn expect_to_salvage(received: [u8], packets: [List<u8>]) {
  expect Packet.salvage(received).list() == packets.map(bytes => Packet.read(bytes))
}

test "a packet that's spelled by another's markers isn't salvaged, and doesn't stop the report" {
  (count, times) = (each(2, 1), each(1, 2))
  sent = spelled_packets()[..count].list()
  arrivals = sent.flat_map(bytes => List.filled(times, bytes))
  expect_to_salvage(arrivals.join([]), sent)

  expected: List<Text> = [
    "0 to 25, contact 0.025",
    "2611 to 2612, contact 0.001",
    "2674 to 2689, contact 0.015",
    "3327 to 3342, contact 0.015",
    "3344 to 3352, contact 0.008, stride 0.017",
    "3409 to 3486, contact 0.077",
    "4200 to 4500, contact 0.3",
  ]

  expect outline(findings_in(arrivals)) == expected[..5 + count]
}

// This was found by a search. A false packet starts among its markers, and is complete if any other
// packet comes next.
fn overhung_packet() -> List<u8> {
  bytes = from_hex([
    "d13b00162fd57e00e61500000040000000000000000000000000801dd1200097442141ba4c2d69250dfa92c94826",
    "dc728823904780240852994d5a",
  ])

  expect Packet.find(bytes[1..]) is none and Packet.find(bytes[1..] + [0xd1]) is not none
  bytes
}

// These two good packets were found by a search. Take away the first's first byte, and what's left
// is how the second starts.
fn twin_packets() -> (List<u8>, List<u8>) {
  second = from_hex([
    "d1000100100000002067e2ff3f102114000e202f00fa162200c412d5a428a9422589b43412a4a9a512913c597264",
    "081135099d0c22e8490a07150df254d2a8d5b2b532d4c490a996aca17ca4486854041522e968a87492d4f2c94995",
    "4b9a247564683574754aa514f2b2d5142b6952088152e4c4972e8d8e1cfab254b2291559e934f53aea9096a4a474",
    "4a92b2543a1d692a92d6d11719f5343a0954274d938c5e8e74d254a754545329d5e404157a527414c4d1eae4d2a4",
    "f492d4d4271c92f43264d1a7b23c892495249502f705cdf2e90a4de9f448cb561359fcf205933265e969aa691132",
    "fae42412561a74e8d1d11212297ab25a256d3a64f4020b1fab02",
  ])

  (concat([[0xd1], second[..208]]), second)
}

// A packet of a foot that keeps still, at the orientation in another's header.
fn still_packet(first_sample: Int, sample_count: Int, other: [u8]) -> List<u8> {
  numbers = concat([u64(first_sample).le_bytes()[..5], u16(sample_count).le_bytes()])
  resealed(concat([[0xd1, 30, 0], numbers, other[10..26], [0, 0, 0, 0]]))
}

// A packet that this one follows on from, and whose last byte is the one that starts every packet.
fn packet_before(bytes: [u8]) -> List<u8> {
  next = Packet.read(bytes).first_sample
  for count in 1..next {
    before = still_packet(next - count, count, bytes)
    if before.last() == format.version { return before }
  }

  panic("none ends so")
}

// A packet that follows on from this one, if its foot keeps still.
fn packet_after(bytes: [u8]) -> List<u8> {
  checked = Packet.read(bytes)
  still_packet(checked.first_sample + checked.sample_count, 10, bytes)
}

// Runs of three packets. A false one lies inside the first, or runs on from the first into the
// second, or starts at the first's last byte.
fn deceptive_runs() -> List<List<List<u8>>> {
  (spelled, overhung, twin) = (spelled_packets()[0], overhung_packet(), twin_packets().1)
  [
    [spelled, packet_after(spelled), packet_after(packet_after(spelled))],
    [overhung, packet_after(overhung), packet_after(packet_after(overhung))],
    [packet_before(twin), twin, packet_after(twin)],
  ]
}

test "wherever a false packet lies, what decodes is salvaged and reported just the same" {
  (run, times) = (deceptive_runs()[each(0..3)], each(1, 2))
  (first, last) = each((0, 0), (0, 1), (0, 2), (1, 1), (1, 2), (2, 2))
  arrivals = run[first..last + 1].flat_map(bytes => List.filled(times, bytes))
  expect salvage_all(arrivals.join([])) == decode_all(arrivals.join([]))
  expect findings_in(arrivals).all(finding => finding is :step(_))
}

test "a false packet inside a good one isn't salvaged, whatever comes before and after" (
  before: Tries,
  after: Tries,
) {
  [spelled, other] = spelled_packets()[..] else panic("there should be two packets")
  received = before.flat_map(arrival => arrival.of(lookalikes[1]))
    + spelled
    + after.flat_map(arrival => arrival.of(other))
  expect_to_salvage(
    received,
    [lookalikes[1], spelled, other].filter(bytes => received.contains(bytes)),
  )
}

test "a false packet that runs on into a good one isn't salvaged, even across a loss" {
  bytes = overhung_packet()
  later = packet_after(packet_after(bytes))
  expect_to_salvage(bytes + later, [bytes, later])
}

// The bytes are two good packets end to end, but the second of those doesn't follow on.
test "a packet comes back after one that lost its last byte, even if a false one starts inside it" {
  (sent, false_packet) = twin_packets()
  before = packet_before(sent)
  received = before + false_packet
  expect received.starts_with(before[..before.size - 1] + sent)
  expect Packet.salvage(received).list()[..2] == [Packet.read(before), Packet.read(sent)]
}

// README.md gives this limit.
test "a false packet is salvaged if the one that spells it is damaged" {
  [spelled, other] = spelled_packets()[..] else panic("there should be two packets")
  found = Packet.salvage(spelled[..spelled.size - 1] + other).list()
  expect found.map(good => good.first_sample) == [275_456_869_435, 4096]
}
