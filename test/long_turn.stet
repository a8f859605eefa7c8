// Streams a long turn in one direction through the built encoder and decoder, at the smallest
// limit. Nothing cancels in such a turn, so any rounding in a count's angle adds up. The right
// orientation is just the angle so far about one axis, and the check has no sum of its own to
// drift.

import gyropack { Encoder, Packet, Reading, Settings }

const samples = 5_000_000
const limit = 0.001
const reading = Reading { x: 32767, y: -32768, z: 32767 }

// Returns how many samples the packet has.
fn check(bytes: [u8], degrees_per_count: F64) -> Int {
  (x, y, z) = (F64(reading.x), F64(reading.y), F64(reading.z))
  counts = (x * x + y * y + z * z).sqrt()
  packet = Packet.read(bytes)
  for sample in packet.samples() {
    half = (F64(sample.number + 1) * counts * degrees_per_count).to_radians() / 2.0
    scale = half.sin() / counts
    original = [half.cos(), x * scale, y * scale, z * scale]

    var squared_chord = 0.0
    for i, part in sample.orientation.quaternion() { squared_chord += (part - original[i]).powi(2) }
    if 4.0 * (squared_chord.sqrt() / 2.0).asin().to_degrees() > limit {
      panic("sample {sample.number} is too far off")
    }
  }

  packet.sample_count
}

fn main() {
  // Each of these is a sensor's range in degrees a second, and its samples a second.
  for (range, rate) in [(15.625, 32_000.0), (125.0, 6664.0), (2000.0, 1000.0)] {
    var encoder = Encoder.new(Settings {
      degrees_per_second_per_count: range / 32768.0,
      samples_per_second: rate,
      limit_degrees: limit,
      contact_limit_degrees: limit,
    })

    degrees_per_count = range / 32768.0 / rate
    var checked = 0
    for _ in 0..samples {
      encoder.push(reading, none, bytes => { checked += check(bytes, degrees_per_count) })
    }

    encoder.finish(bytes => { checked += check(bytes, degrees_per_count) })
    if checked != samples { panic("some samples never came back") }
  }
}
