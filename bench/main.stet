// Times the encoder and the decoder on four hours of racewalking, which is about 50 km, and on the
// worst input, which is random readings.

import gyropack { Contact, Encoder, Reading, Settings }
import random
import ../demo/walk { Walk }

const hour = 3_600_000

fn measure(
  name: Str,
  inputs: [(Reading, Contact?)],
  limit: F64,
  contact_limit: F64,
  flushes_at_takeoff: Bool = false,
) {
  var encoder = Encoder.new(Settings {
    degrees_per_second_per_count: walk.degrees_per_second_per_count,
    samples_per_second: walk.samples_per_second,
    limit_degrees: limit,
    contact_limit_degrees: contact_limit,
  })

  var recording = List<u8>()
  start = Clock.monotonic()
  for (reading, contact) in inputs {
    encoder.push(reading, contact, bytes => recording.extend(bytes))
    if flushes_at_takeoff and contact == :takeoff {
      encoder.flush(bytes => recording.extend(bytes))
    }
  }

  encoder.finish(bytes => recording.extend(bytes))
  encoded = Clock.monotonic()

  // The checksum keeps the compiler from dropping the work.
  var checksum = 0
  gyropack.decode(recording, sample => { checksum ^= sample.orientation.w })
  decoded = Clock.monotonic()

  bits = (8.0 * F64(recording.size) / F64(inputs.size)).to_fixed(2)
  encoding = (encoded - start).micros() * 1000 / inputs.size
  decoding = (decoded - encoded).micros() * 1000 / inputs.size
  costs = "{bits} bits, {encoding} ns to encode and {decoding} ns to decode"
  Console.print("{name} within {limit}° and {contact_limit}°: {costs} ({checksum & 255})")
}

fn main() {
  var shoe = Walk.new(1), rng = random.new(1)
  race = List.filled_by(4 * hour, _ => shoe.next())
  for (limit, contact_limit) in [(2.0, 0.5), (0.5, 0.1), (0.1, 0.02), (0.001, 0.001)] {
    measure("walking", race, limit, contact_limit)
  }

  measure("walking, flushed at each takeoff,", race, 0.5, 0.1, flushes_at_takeoff: true)

  noise: List<(Reading, Contact?)> = List.filled_by(hour, _ => {
    (Reading { x: i16.wrap(rng.next()), y: i16.wrap(rng.next()), z: i16.wrap(rng.next()) }, none)
  })

  for limit in [0.5, 0.001] { measure("noise", noise, limit, limit) }
}
