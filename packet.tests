import ./format { Draft }
import ./helpers/packets { resealed, sealed }
import ./plain

const tilted = Checkpoint { w: 1 << 29, x: -1 << 29, y: 1 << 29, z: 1 << 29 }

fn example() -> List<u8> {
  var draft = Draft.new(64, 1000, tilted)
  expect draft.add(none, none)
  expect draft.add(:landing, Change { coarseness: 12, x: 100, y: -3, z: 0 })
  expect draft.add(none, none) and draft.add(:takeoff, none)
  sealed(draft)
}

// A packet with the example's header, apart from its size, and with these bytes for its entries.
fn with_entry_bytes(entries: [u8]) -> List<u8> {
  var bytes = concat([example()[..26], entries, [0, 0, 0, 0]])
  bytes.store_le16(1, u16(bytes.size))
  resealed(bytes)
}

fn with_entries(numbers: [(u32, bits.Order)]) -> List<u8> {
  var writer = bits.Writer.new(100)
  for (number, order) in numbers { expect writer.write(number, order) }
  with_entry_bytes(writer.bytes())
}

type Step = hold(u8) | mark(Contact) | change(Change, Contact?)

test "a packet decodes to the turns and markers that were put in it" (steps: List<Step>) {
  var draft = Draft.new(4096, 7, tilted), current = turn.still
  var expected: List<(Turn, Contact?)> = [(current, none)]
  expect draft.add(none, none)
  for step in steps.first_items(100) {
    match step {
      :hold(count) => for _ in 0..count {
        expect draft.add(none, none)
        expected.push((current, none))
      }
      :mark(contact) => {
        expect draft.add(contact, none)
        expected.push((current, contact))
      }
      :change(change, contact) => if current.changed(change) is some(next) {
        expect draft.add(contact, change)
        current = next
        expected.push((current, contact))
      }
    }
  }

  bytes = sealed(draft)
  samples = Packet.read(bytes).samples().list()
  expect samples.map(sample => (sample.turn, sample.contact)) == expected

  var orientation = [0.5, -0.5, 0.5, 0.5]
  for i, sample in samples {
    orientation = plain.turned(orientation, sample.turn.degrees())
    expect sample.number == 7 + i
    expect plain.degrees_between(sample.orientation.quaternion(), orientation) < 1e-9
  }
}

test "a packet says where it ends, and which samples it has" {
  bytes = example() + [1, 2, 3]
  packet = Packet.read(bytes)
  expect (packet.size, packet.first_sample, packet.sample_count) == (bytes.size - 3, 1000, 4)
}

test "a packet that's cut short anywhere is refused" {
  bytes = example()
  for size in 0..bytes.size { expect Packet.read(bytes[..size]) fails :truncated }
}

test "a packet with any bit flipped is refused" {
  for bit in 0..8 * example().size {
    var bytes = example() + List.filled(4096, u8(0))
    bytes[bit / 8] ^= u8(1) << (bit % 8)
    size = Int(bytes.load_le16(1))
    if bit < 8 or size < 30 or size > 4096 {
      expect Packet.read(bytes) fails :not_a_packet
    } else {
      expect Packet.read(bytes) fails :bad_checksum
    }
  }
}

test "a packet is found after any run of other bytes, even ones that look like its first" {
  junk = List.filled(each(0, 1, 2, 4096, 70_000), each<u8>(0, 0xd1))
  expect Packet.find(junk) is none
  expect Packet.find(junk + example() + example()) == junk.size
}

test "a packet is found after one that's cut short anywhere" {
  bytes = example()
  for size in 0..bytes.size { expect Packet.find(bytes[..size] + bytes) == size }
}

test "an impossible header is refused" {
  // In turn: no samples, numbers that pass 2^40, and orientations that are too short and too long.
  (at, patch) = each<(Int, List<u8>)>((8, [0]), (3, List.filled(5, 0xff)), (13, [0]), (11, [1]))
  var bytes = example()
  bytes[at..at + patch.size].copy_from(patch)
  expect Packet.read(resealed(bytes)) fails :malformed
}

test "an orientation that's far too long is refused, and doesn't overflow" {
  var bytes = example()
  for at in 10..26 by 4 { bytes.store_le32(at, 0x8000_0000) }
  expect Packet.read(resealed(bytes)) fails :malformed
}

test "an impossible entry is refused" {
  numbers = each<List<(u32, bits.Order)>>(
    [(4, 3), (3, 0)],                                   // Its sample is past the last.
    [(0, 3), (7, 0)],                                   // There's no such kind.
    [(0, 3), (0, 0), (0, 1), (0, 3)],                   // It's cut short.
    [(0, 3), (0, 0), (1, 1), (0, 3), (0, 3), (0, 3)],   // Its coarseness is -1.
    [(0, 3), (0, 0), (60, 1), (2, 3), (0, 3), (0, 3)],  // Its turn is too large.
  )

  expect Packet.read(with_entries(numbers)) fails :malformed
  expect Packet.read(with_entries([(3, 3), (3, 0)])) succeeds
}

test "any packet that's accepted can be decoded" (entries: List<u8>, sample_count: u8) {
  var bytes = with_entry_bytes(entries.first_items(4000))
  bytes[8] = sample_count
  bytes = resealed(bytes)
  packet = Packet.read(bytes) catch :malformed { return }
  expect packet.samples().count() == sample_count
}

test "the longest packet can be decoded at the fastest turn" {
  var draft = Draft.new(64, (1 << 40) - 65_535, tilted)
  expect draft.add(none, Change { coarseness: 27, x: 5, y: -5, z: 5 })
  while draft.add(none, none) {}

  bytes = sealed(draft)
  last = Packet.read(bytes).samples().last() else panic("the packet has no samples")
  expect last.number == (1 << 40) - 1
  expect (plain.length(last.orientation.quaternion()) - 1.0).abs() < 1e-12
}
