// Streams a whole 50 km race, four hours of samples, through the built encoder and decoder. Every
// sample is compared with the readings as they add up in floating point. It's recorded with no
// flush, and with one after every takeoff. Its first half hour is also flushed after every sample.

import gyropack { Contact, Encoder, Packet, Settings }
import ../demo/walk { Walk }

const hour = 3_600_000

// The contact limit is the smallest there is, so that even a slight drift would show at a marker.
const contact_limit = 0.001
const limit = 0.5

// Repeats the same walk, a few hundred samples behind the encoder.
type Referee {
  shoe: Walk = Walk.new(1),
  original: [F64; 4] = [1.0, 0.0, 0.0, 0.0],
  checked: Int = 0,
}

fn Referee.check(edit self, bytes: [u8]) {
  for sample in Packet.read(bytes).samples() {
    (reading, contact) = @shoe.next()
    @turn(F64(reading.x), F64(reading.y), F64(reading.z))
    if sample.number != @checked or sample.contact != contact { panic("a sample is out of place") }

    allowed = if contact is none { limit } else { contact_limit }
    if @degrees_from(sample.orientation.quaternion()) > allowed { panic("a sample is too far off") }
    @checked += 1
  }
}

fn Referee.turn(edit self, x: F64, y: F64, z: F64) {
  counts = (x * x + y * y + z * z).sqrt()
  if counts == 0.0 { return }
  half = (counts * walk.degrees_per_second_per_count / walk.samples_per_second).to_radians() / 2.0
  (cosine, scale) = (half.cos(), half.sin() / counts)
  [a, b, c, d] = @original
  @original = [
    a * cosine - (b * x + c * y + d * z) * scale,
    b * cosine + (a * x + c * z - d * y) * scale,
    c * cosine + (a * y + d * x - b * z) * scale,
    d * cosine + (a * z + b * y - c * x) * scale,
  ]
}

fn Referee.degrees_from(self, decoded: [F64; 4]) -> F64 {
  var squared_chord = 0.0
  for i in 0..4 { squared_chord += (decoded[i] - @original[i]).powi(2) }
  4.0 * (squared_chord.sqrt() / 2.0).asin().to_degrees()
}

fn race(samples: Size, should_flush: fn(Contact?) -> Bool) {
  var encoder = Encoder.new(Settings {
    degrees_per_second_per_count: walk.degrees_per_second_per_count,
    samples_per_second: walk.samples_per_second,
    limit_degrees: limit,
    contact_limit_degrees: contact_limit,
  })

  var shoe = Walk.new(1), referee = Referee {}
  for number in 0..samples {
    (reading, contact) = shoe.next()
    encoder.push(reading, contact, bytes => referee.check(bytes))
    if should_flush(contact) {
      encoder.flush(bytes => referee.check(bytes))
      if referee.checked != number + 1 { panic("a flush left some samples behind") }
    }
  }

  encoder.finish(bytes => referee.check(bytes))
  if referee.checked != samples { panic("some samples never came back") }
}

fn main() {
  race(4 * hour, _ => false)
  race(4 * hour, contact => contact == :takeoff)
  race(hour / 2, _ => true)
}
