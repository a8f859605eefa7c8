import ./exact

const valid = Settings {
  degrees_per_second_per_count: 2000.0 / 32768.0,
  samples_per_second: 1000.0,
  limit_degrees: 0.5,
  contact_limit_degrees: 0.05,
}

test "each bad setting is named" {
  bad = each(0.0, -1.0, F64.infinity(), 0.0 / 0.0)
  expect Tuning.of_settings(Settings {
    ..valid,
    degrees_per_second_per_count: bad,
  }) fails :sensitivity

  expect Tuning.of_settings(Settings { ..valid, samples_per_second: bad }) fails :sample_rate
  expect Tuning.of_settings(Settings { ..valid, limit_degrees: bad }) fails :limit
  expect Tuning.of_settings(Settings { ..valid, contact_limit_degrees: bad }) fails :contact_limit
}

test "a setting just past its range is refused" {
  expect Tuning.of_settings(Settings { ..valid, samples_per_second: 44.4 }) fails :turns_too_large
  expect Tuning.of_settings(Settings { ..valid, limit_degrees: each(0.00099, 10.01) }) fails :limit
  expect Tuning.of_settings(Settings { ..valid, packet_size: each(63, 4097) }) fails :packet_size
  expect Tuning.of_settings(Settings {
    ..valid,
    packet_samples: each(0, 65_536),
  }) fails :packet_samples
}

test "a setting at the end of its range is accepted" {
  expect Tuning.of_settings(Settings { ..valid, samples_per_second: 44.45 }) succeeds
  limit = each(0.001, 10.0)
  expect Tuning.of_settings(Settings {
    ..valid,
    limit_degrees: limit,
    contact_limit_degrees: limit,
  }) succeeds

  expect Tuning.of_settings(Settings { ..valid, packet_size: each(64, 4096) }) succeeds
  expect Tuning.of_settings(Settings { ..valid, packet_samples: each(1, 65_535) }) succeeds
}

test "the contact limit can't be the looser one, or start before the lookahead does" {
  expect Tuning.of_settings(Settings {
    ..valid,
    contact_limit_degrees: each(0.00099, 0.51),
  }) fails :contact_limit

  expect Tuning.of_settings(Settings {
    ..valid,
    samples_before_contact: each(-1, 256),
  }) fails :samples_before_contact

  expect Tuning.of_settings(Settings {
    ..valid,
    samples_after_contact: -1,
  }) fails :samples_after_contact
}

test "a full-scale reading may turn exactly 45 degrees, and no more" {
  most = Settings { ..valid, degrees_per_second_per_count: 45.0 / 32768.0, samples_per_second: 1.0 }
  expect Tuning.of_settings(most) succeeds

  slower = Settings { ..most, samples_per_second: 1.0 - F64.epsilon() }
  expect Tuning.of_settings(slower) fails :turns_too_large
}

// A larger packet wouldn't fit in one Bluetooth LE notification.
test "the defaults are the ones that README.md gives" {
  expect (valid.samples_before_contact, valid.samples_after_contact) == (20, 40)
  expect (valid.packet_size, valid.packet_samples) == (244, 4096)
}

test "no settings cause a panic" (settings: Settings) {
  _ = Tuning.of_settings(settings) catch _ {}
}

fn expect_exact_angles(sensitivity: F64, rate: F64, counts: i16) {
  settings = Settings {
    ..valid,
    degrees_per_second_per_count: sensitivity,
    samples_per_second: rate,
  }

  found = exact.widened(Tuning.of_settings(settings).half_angle(counts))
  error = exact.half_angle_per_count(sensitivity, rate).mul_int(counts).sub(found).abs()
  expect error.mul_int(3).compare(exact.widened(2)) < 0
}

// A count's angle once had only 60 bits, so this error reached 16,384, and a long turn drifted.
test "a reading's angle is right to two thirds of its last bit" (
  fine: u32,
  fast: u32,
  counts: i16,
) {
  sensitivity = 0.07 / (1.0 + F64(fine) / 1000.0)
  expect_exact_angles(sensitivity, 51.0 + F64(fast) / 7.0, counts)
}

test "a full-scale reading's angle is as exact, at any scale" {
  (sensitivity, rate) = each(
    (15.625 / 32768.0, 32_000.0),
    (45.0 / 32768.0, 1.0),
    (1e305, F64.max_value()),
    (5e-324, 1e-320),
    (1e-18, 1.0),
    (5e-324, F64.max_value()),
  )

  expect_exact_angles(sensitivity, rate, each(i16.min_value(), i16.max_value()))
}
