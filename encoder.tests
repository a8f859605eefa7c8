const usual = Settings {
  degrees_per_second_per_count: 0.07,
  samples_per_second: 833.0,
  limit_degrees: 0.5,
  contact_limit_degrees: 0.1,
  packet_samples: 10,
}

// No test could run for long enough to see this drift, so it starts with some.
test "each new packet brings both orientations back to a length of 1" {
  var encoder = Encoder.new(usual)
  encoder.original.w += 1 << 30
  encoder.stream.decoded.w -= 1 << 30
  for _ in 0..300 {
    encoder.push(Reading { x: 500, y: -70, z: 9 }, none, _ => {})
  }

  expect (encoder.original.squared_length() - rotation.one).abs() < 1000
  expect (encoder.stream.decoded.squared_length() - rotation.one).abs() < 1000
}
