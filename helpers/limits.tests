// Judges packets against the readings, as those add up in floating point.

import ../gyropack { Packet, Reading, Settings }
import ./movements { Input }
import ../plain

// Checks that the packets keep to their sizes, and have every sample in order, with its marker and
// within its limit. Each packet is decoded by itself.
pub fn expect_to_hold(packets: [List<u8>], settings: Settings, inputs: [Input]) {
  limits = limits_of(settings, inputs)
  var original = plain.unrotated, added_up = plain.unrotated, number = 0
  for bytes in packets {
    checked = Packet.read(bytes)
    expect checked.size == bytes.size and bytes.size <= settings.packet_size
    expect checked.sample_count <= settings.packet_samples

    for sample in checked.samples() {
      (reading, contact) = inputs[number]
      expect sample.number == number and sample.contact == contact

      original = plain.turned(original, degrees_of(settings, reading))
      added_up = plain.turned(added_up, sample.turn.degrees())
      limit = limits[number]
      expect plain.degrees_between(sample.orientation.quaternion(), original) <= limit
      expect plain.degrees_between(added_up, original) <= limit
      expect plain.degrees_between(added_up, sample.orientation.quaternion()) < 1.2e-7
      number += 1
    }
  }

  expect number == inputs.size
}

// How many degrees each sample of a whole recording is from the original.
pub fn errors_of(packets: [List<u8>], settings: Settings, inputs: [Input]) -> List<F64> {
  var original = plain.unrotated, errors = List<F64>()
  for bytes in packets {
    for sample in Packet.read(bytes).samples() {
      expect sample.number == errors.size
      original = plain.turned(original, degrees_of(settings, inputs[sample.number].0))
      errors.push(plain.degrees_between(sample.orientation.quaternion(), original))
    }
  }

  errors
}

// The numbers of the samples that are within 0.001 degrees.
pub fn tight_samples(packets: [List<u8>], settings: Settings, inputs: [Input]) -> List<Int> {
  errors = errors_of(packets, settings, inputs)
  List.filled_by(errors.size, number => number).filter(number => errors[number] <= 0.001)
}

fn degrees_of(settings: Settings, reading: Reading) -> [F64; 3] {
  unit = settings.degrees_per_second_per_count / settings.samples_per_second
  [F64(reading.x) * unit, F64(reading.y) * unit, F64(reading.z) * unit]
}

fn limits_of(settings: Settings, inputs: [Input]) -> List<F64> {
  var limits = List.filled(inputs.size, settings.limit_degrees)
  for marked, (_, contact) in inputs {
    if contact is none { continue }
    for number, _ in inputs {
      if -settings.samples_before_contact <= number - marked <= settings.samples_after_contact {
        limits[number] = settings.contact_limit_degrees
      }
    }
  }

  limits
}
