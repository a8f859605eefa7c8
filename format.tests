import codec
import ./helpers/packets { sealed }
import ./turn { Turn }

const upright = Checkpoint { w: 1 << 30, x: 0, y: 0, z: 0 }

test "a packet, worked by hand" {
  var draft = Draft.new(64, 0x01_0203_0405, Checkpoint { w: 0, x: -1 << 30, y: 1, z: 2 })
  expect draft.add(none, Change { coarseness: 1, x: 1, y: -1, z: 0 })
  expect draft.add(none, none) and draft.add(none, none)
  expect draft.add(:landing, none) and draft.add(none, none)

  // In the order that they're written, the entries' bits are 1000 1 0100 1010 1100 1000 for the
  // change, and 1010 00100 for the landing.
  header = "d1" + "2200" + "0504030201" + "0500" + "00000000" + "000000c0" + "01000000" + "02000000"
  bytes = sealed(draft)
  expect codec.hex(bytes[..26]) == header
  expect bytes[26..30] == [0b0101_0001, 0b0110_1010, 0b1010_0010, 0b0000_1000]
  expect bytes[30..] == crc.crc32(0, bytes[..30]).le_bytes()
}

test "the longest entry fits in the smallest packet, and one that doesn't fit leaves no trace" {
  longest = Change { coarseness: 30, x: i32.min_value(), y: i32.min_value(), z: i32.min_value() }
  var draft = Draft.new(64, 0, upright)
  expect draft.add(:takeoff, longest)
  before = sealed(draft)
  expect before.size == overhead + 26  // The entry has 4 + 5 + 10 + 3 * 62 bits.
  expect not draft.add(:takeoff, Change { ..longest, coarseness: 3 })
  expect sealed(draft) == before and draft.coarseness == 30
}

test "a packet is full when its count of samples is" {
  var draft = Draft.new(64, 0, upright)
  for _ in 0..65_535 { expect draft.add(none, none) }
  expect not draft.add(none, none) and sealed(draft).size == overhead
}

test "one checkpoint after another stays close, and keeps its length" (turn: Turn) {
  var orientation = rotation.unrotated
  for _ in 0..200 {
    exact = orientation.then(turn.rotation()).normalized()
    orientation = Checkpoint.near(exact).orientation()
    expect orientation.degrees_from(exact) < 1.1e-7
    expect (orientation.squared_length() - rotation.one).abs() <= rotation.one >> 29
  }
}
