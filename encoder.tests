import random
import sim
import tasks
import ./exact
import ./packet { Packet }
import ./plain
import ./turn { Turn }

const by_tens = Settings {
  degrees_per_second_per_count: 0.07,
  samples_per_second: 833.0,
  limit_degrees: 0.5,
  contact_limit_degrees: 0.1,
  packet_samples: 10,
}

// No test could run for long enough to see this drift, so it starts with some.
test "each new packet brings both orientations back to a length of 1" {
  var encoder = Encoder.new(by_tens)
  encoder.original.w += 1 << 30
  stream.set_decoded(edit encoder.stream, Orientation {
    ..rotation.unrotated,
    w: rotation.one - (1 << 30),
  })

  for _ in 0..300 {
    encoder.push(Reading { x: 500, y: -70, z: 9 }, none, _ => {})
  }

  expect (encoder.original.squared_length() - rotation.one).abs() < 1000
  expect (encoder.stream.decoded.squared_length() - rotation.one).abs() < 1000
}

fn exactly(orientation: Orientation) -> exact.Quaternion {
  exact.quaternion([orientation.w, orientation.x, orientation.y, orientation.z])
}

// Each is half as sensitive as the one before, starting from 45 degrees a sample.
type Halvings = Int where 0 <= it <= 30

// A reading that's repeated repeats its rounding, and so does each new packet.
test "the sum of the readings drifts by less than is allowed for" (
  halvings: Halvings,
  start: Turn,
  reading: Reading,
) {
  sensitivity = 1.3 / F64(1 << halvings)
  var encoder = Encoder.new(Settings {
    ..by_tens,
    degrees_per_second_per_count: sensitivity,
    samples_per_second: 947.0,
    packet_samples: 1,
  })

  encoder.original = start.rotation()
  stream.set_decoded(edit encoder.stream, start.rotation())
  for _ in 0..lookahead.capacity {
    encoder.push(Reading { x: 0, y: 0, z: 0 }, none, _ => {})
  }

  counts = [Int(reading.x), Int(reading.y), Int(reading.z)]
  step = exact.turn(counts, exact.half_angle_per_count(sensitivity, 947.0))
  var sum = exactly(encoder.original)
  for samples in 1..=30 {
    encoder.push(reading, none, _ => {})
    sum = exact.product(sum, step)
    drift = exact.chord_between(sum, exactly(encoder.original))
    expect drift < F64(settings.drift_per_sample * samples)
  }
}

// Returns an encoder that has stood still for all but the last few samples that it can record.
fn near_the_end(settings: Settings, samples_left: Size) -> Encoder {
  var encoder = Encoder.new(settings)
  encoder.sample_count = format.max_recording - samples_left
  encoder.stream = Stream.new(encoder.tuning, encoder.sample_count, rotation.unrotated)
  encoder
}

test "the longest recording ends with room for its drift, even at the smallest limit" {
  (rate, limit) = (each(51.0, 833.0), each(0.001, 0.002))
  var rng = random.new(1), bytes = List<u8>(), originals: List<plain.Quaternion> = [plain.unrotated]
  var encoder = near_the_end(
    Settings {
      ..by_tens,
      samples_per_second: rate,
      limit_degrees: limit,
      contact_limit_degrees: 0.001,
    },
    600,
  )

  for left in reverse 0..600 {
    [x, y, z] = [i16.wrap(rng.next()), i16.wrap(rng.next()), i16.wrap(rng.next())]
    contact: Contact? = if left == 300 { :landing } else { none }
    encoder.push(Reading { x, y, z }, contact, sent => bytes.extend(sent))
    degrees = [F64(x) * 0.07 / rate, F64(y) * 0.07 / rate, F64(z) * 0.07 / rate]
    originals.push(plain.turned(originals[originals.size - 1], degrees))
  }

  encoder.finish(sent => bytes.extend(sent))
  var rest = bytes[..], left = 600
  while not rest.is_empty() {
    checked = Packet.read(rest)
    for sample in checked.samples() {
      left -= 1
      expect sample.number == (1 << 40) - 1 - left

      error = plain.degrees_between(sample.orientation.quaternion(), originals[600 - left])
      expect error + 0.00087 <= if 260 <= left <= 320 { 0.001 } else { limit }
    }

    rest = rest[checked.size..]
  }

  expect left == 0
}

// There's no number left for another packet to start at.
test "the longest recording can be flushed after its last sample" {
  var encoder = near_the_end(by_tens, 2), starts = List<Int>()
  for _ in 0..2 {
    encoder.push(Reading { x: 500, y: -70, z: 9 }, none, _ => {})
    encoder.flush(sent => starts.push(Packet.read(sent).first_sample))
  }

  encoder.flush(_ => panic("nothing is waiting"))
  encoder.finish(_ => panic("nothing is waiting"))
  expect starts == [(1 << 40) - 2, (1 << 40) - 1]
}

// It once went on, and sent a packet that couldn't be read, though some of its samples were good.
test "a sample past the longest recording panics" {
  sim.allow_panics(1)
  expect push_two_with_room_for(2) succeeds
  expect push_two_with_room_for(1) fails tasks.StopReport { reason: :panic, .. }
}

fn push_two_with_room_for(samples: Size) {
  tasks.isolated(() => {
    var encoder = near_the_end(by_tens, samples)
    for _ in 0..2 {
      encoder.push(Reading { x: 0, y: 0, z: 0 }, none, _ => {})
    }
  })
}
