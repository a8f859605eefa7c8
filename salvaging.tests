// Tests which packets `Packet.salvage` gives.

import ./format
import ./gyropack { Packet, Settings }
import ./helpers/damage { Tries, lookalikes, received_after }
import ./helpers/link { Fate, Link }
import ./helpers/movements { marked, shaking, steady, strides }
import ./helpers/packets { from_hex, resealed, with_bad_checksum }
import ./helpers/readers { decode_all, findings_in, outline, runs_of, salvage_all }
import ./helpers/recordings {
  common_sensor, encode, in_tenths, in_tenths_by_hundreds, left_shoe, right_shoe,
}

fn expect_to_salvage(received: [u8], packets: [List<u8>]) {
  expect Packet.salvage(received).list() == packets.map(bytes => Packet.read(bytes))
}

// ## Damage and loss

test "damage costs only the packet that it's in" (place: u16, flip: u8, is_dropped: Bool) {
  packets = encode(Settings { ..common_sensor, packet_samples: 10 }, shaking(50))
  var bytes = packets.join([])
  whole = decode_all(bytes)

  var at = Int(place) % bytes.size, hit = 0
  if is_dropped { _ = bytes.remove(at) } else { bytes[at] ^= max(flip, 1) }
  while at >= packets[hit].size { (at, hit) = (at - packets[hit].size, hit + 1) }

  expect salvage_all(bytes) == whole.filter(sample => sample.number / 10 != hit)
}

test "a packet that loses its last byte doesn't cost the next one" {
  (a, b) = (lookalikes[1], lookalikes[2])
  expect salvage_all(a[..a.size - 1] + b) == decode_all(a + b)
}

test "whatever a link does, each packet that arrives whole is salvaged once" (tries: [Tries; 4]) {
  received = received_after(tries)
  expected = lookalikes.filter(bytes => received.contains(bytes)).map(bytes => Packet.read(bytes))
  expect Packet.salvage(received).list() == expected
}

// ## Repeats and order

test "a send that fails after its bytes have gone out doesn't repeat any samples" {
  inputs = shaking(300)
  packets = encode(common_sensor, inputs)
  var link = Link { fates: packets.flat_map(_ => [Fate.unacknowledged, :delivered].list()) }
  _ = link.record(common_sensor, inputs)
  expect link.arrived.size == 2 * packets.size

  saved = salvage_all(link.arrived.join([]))
  expect saved.size == inputs.size
  expect saved == decode_all(packets.join([]))
}

test "a packet is a repeat only if no other good one came between the two" {
  packets = encode(in_tenths_by_hundreds, strides(3))
  (a, b) = (packets[0], packets[1])
  expect_to_salvage(a + b + a, [a, b, a])
  expect_to_salvage(a + with_bad_checksum(b) + a, [a])
}

test "packets that arrive out of order are given in that order" {
  var packets = encode(in_tenths_by_hundreds, strides(3))
  packets.swap(8, 9)
  expect packets.size == 18 and runs_of(packets[8..10]) == [(900, 999), (800, 899)]
  expect_to_salvage(packets.join([]), packets)
}

// README.md gives this limit.
test "another shoe's packet gets past salvage" {
  ([a, _, c], [_, y, _]) = (left_shoe(), right_shoe())
  expect_to_salvage(a + y + c, [a, y, c])
}

// ## False packets, which other packets' bytes spell

test "a packet that's spelled by another's markers isn't salvaged, and doesn't stop the report" {
  (count, times) = (each(2, 1), each(1, 2))
  sent = spelled_packets()[..count].list()
  arrivals = sent.flat_map(bytes => List.filled(times, bytes))
  expect_to_salvage(arrivals.join([]), sent)

  expected: List<Text> = [
    "0 to 25, contact 0.025",
    "2611 to 2612, contact 0.001",
    "2674 to 2689, contact 0.015",
    "3327 to 3342, contact 0.015",
    "3344 to 3352, contact 0.008, stride 0.017",
    "3409 to 3486, contact 0.077",
    "4200 to 4500, contact 0.3",
  ]

  expect outline(findings_in(arrivals)) == expected[..5 + count]
}

test "wherever a false packet lies, what decodes is salvaged and reported just the same" {
  (run, times) = (deceptive_runs()[each(0..3)], each(1, 2))
  (first, last) = each((0, 0), (0, 1), (0, 2), (1, 1), (1, 2), (2, 2))
  arrivals = run[first..last + 1].flat_map(bytes => List.filled(times, bytes))
  expect salvage_all(arrivals.join([])) == decode_all(arrivals.join([]))
  expect findings_in(arrivals).all(finding => finding is :step(_))
}

test "a false packet inside a good one isn't salvaged, whatever comes before and after" (
  before: Tries,
  after: Tries,
) {
  [spelled, other] = spelled_packets()[..] else panic("there should be two packets")
  received = before.flat_map(arrival => arrival.of(lookalikes[1]))
    + spelled
    + after.flat_map(arrival => arrival.of(other))
  expect_to_salvage(
    received,
    [lookalikes[1], spelled, other].filter(bytes => received.contains(bytes)),
  )
}

test "a false packet that runs on into a good one isn't salvaged, even across a loss" {
  bytes = overhung_packet()
  later = packet_after(packet_after(bytes))
  expect_to_salvage(bytes + later, [bytes, later])
}

// The bytes are two good packets end to end, but the second of those doesn't follow on.
test "a packet comes back after one that lost its last byte, even if a false one starts inside it" {
  (sent, false_packet) = twin_packets()
  before = packet_before(sent)
  received = before + false_packet
  expect received.starts_with(before[..before.size - 1] + sent)
  expect Packet.salvage(received).list()[..2] == [Packet.read(before), Packet.read(sent)]
}

// README.md gives this limit.
test "a false packet is salvaged if the one that spells it is damaged" {
  [spelled, other] = spelled_packets()[..] else panic("there should be two packets")
  found = Packet.salvage(spelled[..spelled.size - 1] + other).list()
  expect found.map(good => good.first_sample) == [275_456_869_435, 4096]
}

// ## How the false packets are made

// These markers' codes spell a good packet inside the first of the two that are sent.
fn spelled_packets() -> List<List<u8>> {
  landings = [0, 29, 2611, 2669, 2674, 3313, 3314, 3327, 3344, 3383, 3409, 3537, 4200]
  takeoffs = [25, 28, 2612, 2689, 2695, 2846, 2854, 3342, 3352, 3375, 3486, 3502, 4500]
  packets = encode(in_tenths, marked(steady(5000, 0, 0, 0), landings, takeoffs))
  expect runs_of(packets) == [(0, 4095), (4096, 4999)]
  expect Packet.find(packets[0][1..]) is not none
  packets
}

// This was found by a search. A false packet starts among its markers, and is complete if any other
// packet comes next.
fn overhung_packet() -> List<u8> {
  bytes = from_hex([
    "d13b00162fd57e00e61500000040000000000000000000000000801dd1200097442141ba4c2d69250dfa92c94826",
    "dc728823904780240852994d5a",
  ])

  expect Packet.find(bytes[1..]) is none and Packet.find(bytes[1..] + [0xd1]) is not none
  bytes
}

// These two good packets were found by a search. Take away the first's first byte, and what's left
// is how the second starts.
fn twin_packets() -> (List<u8>, List<u8>) {
  second = from_hex([
    "d1000100100000002067e2ff3f102114000e202f00fa162200c412d5a428a9422589b43412a4a9a512913c597264",
    "081135099d0c22e8490a07150df254d2a8d5b2b532d4c490a996aca17ca4486854041522e968a87492d4f2c94995",
    "4b9a247564683574754aa514f2b2d5142b6952088152e4c4972e8d8e1cfab254b2291559e934f53aea9096a4a474",
    "4a92b2543a1d692a92d6d11719f5343a0954274d938c5e8e74d254a754545329d5e404157a527414c4d1eae4d2a4",
    "f492d4d4271c92f43264d1a7b23c892495249502f705cdf2e90a4de9f448cb561359fcf205933265e969aa691132",
    "fae42412561a74e8d1d11212297ab25a256d3a64f4020b1fab02",
  ])

  (concat([[0xd1], second[..208]]), second)
}

// Runs of three packets. A false one lies inside the first, or runs on from the first into the
// second, or starts at the first's last byte.
fn deceptive_runs() -> List<List<List<u8>>> {
  (spelled, overhung, twin) = (spelled_packets()[0], overhung_packet(), twin_packets().1)
  [
    [spelled, packet_after(spelled), packet_after(packet_after(spelled))],
    [overhung, packet_after(overhung), packet_after(packet_after(overhung))],
    [packet_before(twin), twin, packet_after(twin)],
  ]
}

// A packet of a foot that keeps still, at the orientation in another's header.
fn still_packet(first_sample: Int, sample_count: Int, other: [u8]) -> List<u8> {
  numbers = concat([u64(first_sample).le_bytes()[..5], u16(sample_count).le_bytes()])
  resealed(concat([[0xd1, 30, 0], numbers, other[10..26], [0, 0, 0, 0]]))
}

// A packet that this one follows on from, and whose last byte is the one that starts every packet.
fn packet_before(bytes: [u8]) -> List<u8> {
  next = Packet.read(bytes).first_sample
  for count in 1..next {
    before = still_packet(next - count, count, bytes)
    if before.last() == format.version { return before }
  }

  panic("none ends so")
}

// A packet that follows on from this one, if its foot keeps still.
fn packet_after(bytes: [u8]) -> List<u8> {
  checked = Packet.read(bytes)
  still_packet(checked.first_sample + checked.sample_count, 10, bytes)
}
