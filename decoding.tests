// Tests which samples `decode` visits, and where it fails.

import ./gyropack { BadRecording, Packet, Reading, Sample, Settings }
import ./helpers/damage { Arrival, Tries, lookalikes, received_after }
import ./helpers/link { Fate, Link }
import ./helpers/movements { Stretches, inputs_of, shaking, steady, strides }
import ./helpers/packets { resealed, with_bad_checksum }
import ./helpers/readers { Stopped, decode_all, decode_outcome }
import ./helpers/recordings {
  Choices, Limit, common_by_hundreds, common_sensor, encode, in_tenths_by_hundreds, left_shoe,
  right_shoe, three_packets,
}
import ./plain

// ## Where it starts and stops

test "decoding can start at any packet, and gives the same samples" {
  packets = encode(common_sensor, shaking(200))
  whole = decode_all(packets.join([]))
  expect whole.size == 200 and decode_all([]).is_empty()
  for first, bytes in packets {
    expect decode_all(packets[first..].join([])) == whole[Packet.read(bytes).first_sample..]
  }
}

test "a packet that's lost, out of order or damaged is reported" {
  [a, b, c] = encode(Settings { ..common_sensor, packet_samples: 10 }, shaking(30))[..] else {
    panic("there should be three packets")
  }

  expect decode_all(a + c) fails BadRecording.out_of_sequence(a.size, 10, 20)
  expect decode_all(a + b + a) fails BadRecording.out_of_sequence(a.size + b.size, 20, 0)
  expect decode_all(a + b[..40]) fails BadRecording.damaged(a.size, :truncated)

  problem = BadRecording.damaged(7, :bad_checksum)
  expect "{problem}" == "at byte 7, the packet's checksum is wrong"
}

test "a failure's text says where it is, and what's wrong" {
  packets = encode(in_tenths_by_hundreds, strides(3))
  (received, text) = each<(List<u8>, Str)>(
    (
      packets[0] + packets[2],
      "the packet at byte 36 starts with sample 200, where 100 was expected",
    ),
    (packets[0] + packets[1][..packets[1].size - 1], "at byte 36, the packet is cut short"),
    (copy "junk".bytes, "at byte 0, these bytes don't start a packet"),
  )

  (_, some(problem)) = decode_outcome(received) else panic("the bytes were accepted")
  expect "{problem}" == text
}

test "whatever a link does, decode stops at just the first fault" (tries: [Tries; 4], whole: u8) {
  // A fault is likelier to come late if some packets are sure to arrive, up to three times each.
  var lucky = copy tries
  for at in 0..whole % 5 {
    lucky[at] = List.filled(max(tries[at].size, 1), Arrival.whole)
  }

  received = received_after(lucky)

  var expected = List<Sample>(), at = 0, next: Int? = none, stray: Int? = none
  while lookalikes.find_where(bytes => received[at..].starts_with(bytes)) is some(found) {
    if found == (next else found) {
      expected.append(Packet.read(lookalikes[found]).samples().list())
    } else if next != found + 1 {
      stray = found
      break
    }

    (at, next) = (at + lookalikes[found].size, found + 1)
  }

  (visited, problem) = decode_outcome(received)
  if stray is some(found) {
    wanted = expected[expected.size - 1].number + 1
    expect problem == :out_of_sequence(at, wanted, Packet.read(lookalikes[found]).first_sample)
  } else if at < received.size {
    expect problem is some(:damaged(place, _)) and place == at
  } else {
    expect problem is none
  }

  expect visited == expected
}

test "a visitor's failure stops the decoding, and reaches the caller" {
  (last, received) = (each(1..=8), lookalikes.join([]))
  var visits = 0
  expect gyropack.decode(received, _ => {
    visits += 1
    if visits == last { fail Stopped {} }
  }) fails Stopped {}

  expect visits == last
}

// ## Repeats

test "decode passes over a packet that was sent again" {
  [a, b, c] = left_shoe()
  expect (a.size, b.size, c.size) == (35, 39, 42)

  whole = decode_all(a + b + c)
  expect whole.map(sample => sample.number) == List.filled_by(300, number => number)
  expect whole.count(sample => sample.contact is not none) == 2
  expect whole[150].contact == :landing and whole[250].contact == :takeoff

  expect decode_all(a + b + b + c) == whole
  expect decode_all(a + a + a + b + c + c) == whole
  expect decode_all(b + b + c) == whole[100..]
}

test "a repeat hides no loss or damage, and only the packet just before can be repeated" {
  ([a, b, c], [_, y, _]) = (left_shoe(), right_shoe())
  (received, problem, count) = each<(List<u8>, BadRecording, Size)>(
    (a + a + c, :out_of_sequence(70, 100, 200), 100),
    (a + b + a + c, :out_of_sequence(74, 200, 0), 200),
    (a + b + y + c, :out_of_sequence(74, 200, 100), 200),
    (a + b + with_bad_checksum(b) + c, :damaged(74, :bad_checksum), 200),
  )

  expect decode_outcome(received) == (decode_all(a + b + c)[..count].list(), problem)
}

test "a packet that differs from the one before in any bit isn't taken for a repeat" {
  [_, b, _] = left_shoe()
  for bit in 0..8 * (b.size - 4) {
    var other = copy b
    other[bit / 8] ^= u8(1) << (bit % 8)
    expect decode_all(b + resealed(other)) fails BadRecording(_)
  }
}

test "any recording decodes whole, however often its packets are sent again" (
  choices: Choices,
  stretches: Stretches,
  is_unacknowledged: List<Bool>,
) {
  (settings, inputs) = (choices.settings(), inputs_of(stretches))
  var link = Link {
    fates: is_unacknowledged.map(is_so => if is_so { Fate.unacknowledged } else { :delivered }),
  }

  _ = link.record(settings, inputs)

  samples = decode_all(link.arrived.join([]))
  expect samples.size == inputs.size
  expect samples == encode(settings, inputs).flat_map(bytes => Packet.read(bytes).samples().list())
}

// ## Angles that have to follow on

test "decode stops at another shoe's packet" {
  ([a, b, c], [_, y, z]) = (left_shoe(), right_shoe())
  (received, at, count) = each((a + y + c, 35, 100), (a + b + b + z, 113, 200))

  (visited, some(problem)) = decode_outcome(received) else panic("the packet was accepted")
  expect "{problem}" == "at byte {at}, the foot angle doesn't follow on"
  expect visited == decode_all(a + b + c)[..count]
}

test "decode stops at a shoe that's only a count faster" {
  settings = Settings { ..common_by_hundreds, limit_degrees: 0.001, contact_limit_degrees: 0.001 }
  mine = encode(settings, steady(200, 0, 1638, 0))[0]
  other = encode(settings, steady(200, 0, 1639, 0))[1]

  (visited, some(problem)) = decode_outcome(mine + other) else panic("the packet was accepted")
  expect "{problem}" == "at byte {mine.size}, the foot angle doesn't follow on"
  expect visited.size == 100 and visited == decode_all(mine)
}

test "a packet whose numbers and angle are both wrong fails for its numbers" {
  ([a, _, _], [_, _, z]) = (left_shoe(), right_shoe())
  expect decode_all(a + z) fails BadRecording.out_of_sequence(35, 100, 200)
}

// README.md gives this limit.
test "another shoe's packet gets past decode if both have stood still" {
  [still, _, _] = three_packets(steady(300, 0, 0, 0))
  [_, second, third] = three_packets(steady(200, 0, 0, 0) + steady(100, 1638, 0, 0))
  expect decode_all(still + second + third).size == 300
}

// A packet from one of two shoes, and how far on it is from the last to arrive.
data Pick { is_left: Bool, step: Int where -1 <= it <= 2 }

test "however two shoes' packets are mixed, decode stops at the first that doesn't follow on" (
  limit: Limit,
  left: [Reading; 8],
  right: [Reading; 8],
  picks: List<Pick>,
) {
  settings = Choices { rate: :common, limit, packet_size: 244, packet_samples: 2 }.settings()
  lefts = encode(settings, left.map(reading => (reading, none)))
  rights = encode(settings, right.map(reading => (reading, none)))

  var arrivals = [lefts[0]].list(), index = 0
  for pick in picks {
    index = (index + pick.step).floor_mod(4)
    arrivals.push(if pick.is_left { lefts[index] } else { rights[index] })
  }

  expect_to_follow_on(arrivals)
}

// This is in ten-millionths of a degree, so the limit is at 1,000.
type Nudge = Int where -1200 <= it <= 1200

// A quaternion and its negation are the same orientation.
test "a packet may start up to 0.0001 degrees away, about any axis and with either sign" (
  reading: Reading,
  nudge: [Nudge; 3],
  is_negated: Bool,
) {
  [a, b, _] = three_packets(steady(300, reading.x, reading.y, reading.z))
  [x, y, z] = nudge
  var start = plain.turned(start_of(b), [F64(x) * 1e-7, F64(y) * 1e-7, F64(z) * 1e-7])
  if is_negated {
    for edit part in start { part = -part }
  }

  expect_to_follow_on([a, with_start(b, start)])
}

// A header's part of 937 is 0.0000999983 degrees, and one of 938 is 0.000100105.
test "the limit on a jump is as exact as a header is" {
  [a, b, _] = three_packets(steady(300, 0, 0, 0))
  (w, axis, unit) = (each(1.0, -1.0), each(1..=3), each(1.0, -1.0) / F64(1 << 30))
  var start = [w, 0.0, 0.0, 0.0]
  start[axis] = 937.0 * unit
  expect decode_all(a + with_start(b, start)).size == 200
  start[axis] = 938.0 * unit
  expect decode_all(a + with_start(b, start)) fails BadRecording.angle_jump(a.size)
}

// Rounding has longest to build up in the longest packets, and most headers to round in the
// shortest.
test "a fast turn follows on from packet to packet, whatever their length" {
  (samples, packet_samples) = each((200_000, 65_535), (3000, 1))
  limits = Settings { ..common_sensor, limit_degrees: 10.0, contact_limit_degrees: 10.0 }
  settings = Settings { ..limits, packet_size: 4096, packet_samples }
  packets = encode(settings, steady(samples, 30_000, -20_000, 9000))

  whole = decode_all(packets.join([]))
  expect whole.size == samples
  expect decode_all(packets.flat_map(bytes => bytes + bytes)) == whole
}

// Checks what decode makes of some good packets against the rules, in floating point.
fn expect_to_follow_on(arrivals: [List<u8>]) {
  var expected = List<Sample>(), problem: BadRecording? = none, at = 0
  for index, bytes in arrivals {
    if index == 0 or bytes != arrivals[index - 1] {
      samples = Packet.read(bytes).samples().list()
      if expected.last() is some(last) {
        jump = plain.degrees_between(start_of(bytes), last.orientation.quaternion())
        if samples[0].number != last.number + 1 {
          problem = :out_of_sequence(at, last.number + 1, samples[0].number)
        } else if jump > 0.0001 {
          problem = :angle_jump(at)
        } else if jump > 0.0001 - 1e-9 {
          return  // So near the limit, rounding may refuse a packet.
        }
      }

      if problem is not none { break }
      expected.append(samples)
    }

    at += bytes.size
  }

  expect decode_outcome(arrivals.join([])) == (expected, problem)
}

// The orientation that's in a packet's header.
fn start_of(bytes: [u8]) -> plain.Quaternion {
  var start = plain.unrotated
  for i in 0..4 {
    start[i] = F64(i32.wrap(bytes.load_le32(10 + 4 * i))) / F64(1 << 30)
  }

  start
}

fn with_start(take bytes: List<u8>, start: plain.Quaternion) -> List<u8> {
  for i, part in start {
    rounded = (part * F64(1 << 30)).round().to_int() else panic("the part isn't finite")
    bytes.store_le32(10 + 4 * i, u32.wrap(rounded))
  }

  resealed(bytes)
}
