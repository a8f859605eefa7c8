// Tests `Encoder.push` and `Encoder.finish` as a user calls them. encoder.tests has the tests that
// reach inside an Encoder.

import sim
import tasks
import ./demo/walk { Walk }
import ./gyropack { Encoder, Reading, Settings }
import ./helpers/limits { expect_to_hold, tight_samples }
import ./helpers/link { Fate, Link }
import ./helpers/movements { Input, Stretch, Stretches, inputs_of, marked, shaking, unmarked }
import ./helpers/recordings { Choices, Limit, Rate, common_sensor, encode }

fn expect_faithful(settings: Settings, inputs: [Input]) {
  expect_to_hold(encode(settings, inputs), settings, inputs)
}

// ## The limit

test "any movement decodes to within the limit" (choices: Choices, stretches: Stretches) {
  expect_faithful(choices.settings(), inputs_of(stretches))
}

test "the most violent shaking decodes to within the limit" {
  (rate, limit) = (each(Rate.all), each(Limit.all))
  choices = Choices { rate, limit, packet_size: 64, packet_samples: 4096 }
  expect_faithful(choices.settings(), shaking(600))
}

test "swinging between the ends of the scale decodes to within the limit" {
  choices = Choices { rate: :slowest, limit: each(Limit.all), packet_size: 64, packet_samples: 99 }
  period = each(1, 2, 7)
  inputs: List<Input> = List.filled_by(300, i => {
    count = if i / period % 2 == 0 { i16.min_value() } else { i16.max_value() }
    (Reading { x: count, y: count, z: count }, none)
  })

  expect_faithful(choices.settings(), inputs)
}

// Rounding each reading by itself would lose all of this turn.
test "a creep of one count isn't lost" {
  settings = Settings { ..common_sensor, limit_degrees: 0.05 }
  expect_faithful(settings, List.filled(20_000, (Reading { x: 1, y: 0, z: -1 }, none)))
}

// The encoder once started each packet from its rounded header. In a slow turn the rounding always
// went the same way, and the sum of the turns left the limit.
test "the rounding in headers doesn't build up" {
  settings = Settings {
    ..common_sensor,
    samples_per_second: 32_000.0,
    samples_before_contact: 0,
    samples_after_contact: 136,
    contact_limit_degrees: 0.001,
    packet_size: 64,
    packet_samples: 2,
  }

  inputs = inputs_of([
    Stretch { reading: Reading { x: 0, y: 1, z: 1 }, extra_samples: 0, contact: none },
    Stretch { reading: Reading { x: -7, y: 0, z: 0 }, extra_samples: 144, contact: none },
    Stretch { reading: Reading { x: -16, y: 0, z: 1 }, extra_samples: 38, contact: :landing },
    Stretch { reading: Reading { x: 30, y: 64, z: 0 }, extra_samples: 138, contact: :landing },
    Stretch { reading: Reading { x: 0, y: 0, z: 0 }, extra_samples: 1, contact: none },
    Stretch { reading: Reading { x: 19, y: 40, z: 128 }, extra_samples: 136, contact: :takeoff },
  ])

  expect_faithful(settings, inputs)
}

test "recordings that end around the edge of the lookahead or of a packet come back whole" {
  settings = Settings { ..common_sensor, packet_samples: each(1, 128, 256) }
  expect_faithful(settings, shaking(each(0, 1, 255, 256, 257, 512)))
}

// ## The contact limit

// In violent shaking, a sample that has the loose limit is nearly always far outside the tight one.
test "the contact limit holds for just the samples that were asked for" {
  (before, after) = each((0, 0), (1, 1), (20, 40), (255, 0), (0, 300))
  settings = Settings {
    ..common_sensor,
    contact_limit_degrees: 0.001,
    samples_before_contact: before,
    samples_after_contact: after,
  }

  inputs = marked(unmarked(shaking(900)), [], [400])
  expect_faithful(settings, inputs)

  expect tight_samples(encode(settings, inputs), settings, inputs)
    == List.filled_by(before + 1 + after, i => 400 - before + i)
}

test "every sample can have a marker, and a window can be endless" {
  inputs: List<Input> = shaking(300).map(((reading, _)) => {
    (reading, if reading.x > 0 { :landing } else { :takeoff })
  })

  expect_faithful(
    Settings { ..common_sensor, samples_after_contact: each(0, Int.max_value()) },
    inputs,
  )
}

// ## How many bits it takes

test "racewalking decodes to within the limit, in under 1.5 bits a sample" {
  var shoe = Walk.new(each(1, 2))
  inputs = List.filled_by(10_000, _ => shoe.next())
  settings = Settings { ..common_sensor, contact_limit_degrees: 0.1 }
  expect_faithful(settings, inputs)
  expect 8 * encode(settings, inputs).sum(bytes => bytes.size) < 3 * inputs.size / 2
}

test "standing still costs only headers" {
  packets = encode(common_sensor, List.filled(5000, (Reading { x: 0, y: 0, z: 0 }, none)))
  expect packets.map(bytes => bytes.size) == [30, 30]
}

// ## Sends that fail, and the end

test "a send that fails can be tried again, and nothing is lost or repeated" {
  inputs = shaking(600)
  packets = encode(common_sensor, inputs)
  var link = Link { fates: packets.flat_map(_ => [Fate.lost, :lost, :delivered].list()) }
  var coder = link.record(common_sensor, inputs)

  coder.finish(bytes => link.send(bytes))
  expect link.arrived == packets and link.tried.size == 3 * packets.size
}

test "a push after the end panics, even if the end couldn't be sent" {
  sim.allow_panics(1)
  var coder = Encoder.new(common_sensor)
  for (reading, contact) in shaking(each(0, 1, 300)) {
    coder.push(reading, contact, _ => {})
  }

  expect push_one_more(coder) succeeds

  var link = Link { fates: [each(Fate.delivered, :lost)] }
  coder.finish(bytes => link.send(bytes)) catch _ {}
  expect push_one_more(coder) fails tasks.StopReport { reason: :panic, .. }
}

fn push_one_more(coder: Encoder) {
  tasks.isolated(() => {
    var spare = copy coder
    spare.push(Reading { x: 0, y: 0, z: 0 }, none, _ => {})
  })
}
