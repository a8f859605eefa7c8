// Tests what `report_steps` finds and measures, and where it fails.

import random
import ./demo/walk { Walk }
import ./gyropack { Contact, Encoder, FootAngles, Reading, Settings, Step }
import ./helpers/movements { Input, marked, steady, strides }
import ./helpers/packets { with_bad_checksum }
import ./helpers/readers {
  Stopped, decode_outcome, default_report, findings_in, outline, report_outcome, runs_of,
}
import ./helpers/recordings { encode, in_tenths, in_tenths_by_hundreds }
import ./plain

// At these limits, a step's angles are within 0.03° of the true ones.
const precise = Settings {
  ..in_tenths_by_hundreds,
  limit_degrees: 0.01,
  contact_limit_degrees: 0.01,
}

fn within(limit_degrees: F64, contact_limit_degrees: F64) -> Settings {
  Settings { ..in_tenths, limit_degrees, contact_limit_degrees }
}

// Three strides, in 18 packets.
fn stride_packets() -> List<List<u8>> { encode(precise, strides(3)) }

// A still foot, whose markers don't alternate.
fn shuffle() -> List<List<u8>> {
  landings = [100, 150, 700, 1000, 1100, 3200, 5300]
  encode(precise, marked(steady(5400, 0, 0, 0), landings, [10, 400, 450, 739, 1040, 3100, 5201]))
}

fn other_shoe() -> List<List<u8>> { encode(precise, steady(1800, 1000, 0, 0)) }

fn steps_in(packets: [List<u8>], settings: ReportSettings = default_report) -> List<Step> {
  findings_in(packets, settings).map(finding => {
    :step(step) = finding else panic("no samples should be missing")
    step
  })
}

// `expected` has the pitch and roll at the landing, and then at the takeoff.
fn expect_tilts(step: Step, expected: [F64; 4], tolerance: F64 = 0.03) {
  FootAngles { at_landing, at_takeoff, .. } = step.angles else panic("the step has no angles")
  for i, degrees in [at_landing.pitch, at_landing.roll, at_takeoff.pitch, at_takeoff.roll] {
    expect degrees.is_near(expected[i], tolerance)
  }
}

fn biased_stride() -> List<Input> {
  strides(1).map(((reading, contact)) => {
    (Reading { x: reading.x + 3, y: reading.y + 3, z: reading.z + 3 }, contact)
  })
}

// ## Steps and their times

test "each step has its numbers and times" {
  expect stride_packets().size == 18
  expect outline(findings_in(stride_packets())) == [
    "99 to 399, contact 0.3",
    "699 to 999, contact 0.3, stride 0.6",
    "1299 to 1599, contact 0.3, stride 0.6",
  ]

  expect outline(findings_in(stride_packets(), ReportSettings { samples_per_second: 500.0 })) == [
    "99 to 399, contact 0.6",
    "699 to 999, contact 0.6, stride 1.2",
    "1299 to 1599, contact 0.6, stride 1.2",
  ]
}

test "a stray marker makes no step, and breaks the stride" {
  expect outline(findings_in(shuffle())) == [
    "150 to 400, contact 0.25",
    "700 to 739, contact 0.039",
    "1000 to 1040, contact 0.04, stride 0.3",
    "1100 to 3100, contact 2, stride 0.1",
    "3200 to 5201, contact 2.001, stride 2.1",
  ]
}

// ## The flat sample

test "the flat sample is where the foot was still" {
  step = steps_in(stride_packets())[each(0..3)]
  expect step.angles is some(angles)
    and 120 <= angles.flat_sample - step.landing <= 180
    and angles.flat_degrees <= 0.03
}

test "only a step that lasts from a span to 2 seconds has a flat sample" {
  found = steps_in(shuffle())
  expect found.map(step => step.angles is not none) == [true, false, true, true, false]
  expect found[2].angles?.flat_sample == 1020
}

// A count is a ten-thousandth of a degree a sample, so the slowest samples turn 0.1° each.
test "the stillest span can be the first or the last, and an odd span is rounded down" {
  (span, is_first) = (each(2, 3, 249, 250), each(true, false))
  (slow, fast) = (steady(span, 0, 0, 1000), steady(300, 0, 0, 4000))
  down = if is_first { slow + fast } else { fast + slow }

  // The foot is stiller before the landing and after the takeoff, and that mustn't count.
  inputs = marked(steady(301, 0, 0, 0) + down + steady(300, 0, 0, 0), [300], [600 + span])
  [step] = steps_in(encode(precise, inputs), ReportSettings { ..default_report, span })[..] else {
    panic("there should be one step")
  }

  expect step.angles is some(angles)
    and angles.flat_sample == (if is_first { 300 } else { 600 }) + span / 2
    and angles.flat_degrees.is_near(0.1 * F64(span), 0.02)
}

test "a foot that rocks just after it lands isn't taken as flat there" {
  var early = biased_stride()
  (early[79].1, early[99].1) = (:landing, none)

  packing = each(within(0.5, 0.1), within(0.001, 0.001))
  found = steps_in(encode(packing, List.filled(1000, early).join([])))
  expect found.size == 1000
  for step in found {
    expect_tilts(step, [16.0, 0.0, -60.0, 0.0], tolerance: 1.0)
    expect step.angles is some(angles) and 130 <= angles.flat_sample - step.landing <= 210
  }
}

test "the flat angle counts a turn that comes back" {
  rocking = marked(steady(1, 0, 0, 0) + steady(20, 0, 2000, 0) + steady(20, 0, -2000, 0), [0], [40])
  [step] = steps_in(encode(within(0.001, 0.001), rocking))[..] else {
    panic("there should be one step")
  }

  expect_tilts(step, [4.0, 0.0, 4.0, 0.0], tolerance: 0.01)
  expect step.angles is some(angles)
    and angles.flat_sample == 20
    and angles.flat_degrees.is_near(8.0, 0.1)
}

// README.md gives this limit.
test "a foot that turns by less than twice the limit in a span can look still" {
  var coder = Encoder.new(within(2.0, 0.5)), packets = List<List<u8>>()
  for number, (reading, contact) in strides(1) {
    coder.push(reading, contact, bytes => packets.push(bytes))
    if number is 160 | 599 { coder.flush(bytes => packets.push(bytes)) }
  }

  step = steps_in(packets, ReportSettings { ..default_report, span: 10 })[0]
  expect_tilts(step, [13.0, 0.0, -68.0, 0.0], tolerance: 0.5)
  expect step.angles is some(angles) and angles.flat_degrees < 1e-9
}

// ## Pitch and roll

test "a stride lands with the toe up, and takes off with it down" {
  expect_tilts(steps_in(stride_packets())[each(0..3)], [20.0, 0.0, -60.0, 0.0])
}

test "the sensor can be mounted any way round" {
  (forward, up, expected) = each(
    ([3.0, 0.0, 3.0], [0.0, 0.0, 2.0], [20.0, 0.0, -60.0, 0.0]),
    ([-1.0, 0.0, 0.0], [0.0, 0.0, 1.0], [-20.0, 0.0, 60.0, 0.0]),
    ([0.0, 1.0, 0.0], [0.0, 0.0, 1.0], [0.0, -20.0, 0.0, 60.0]),
    ([1.0, 0.0, 0.0], [0.0, 1.0, 1.0], [14.0, 1.73, -39.23, 14.48]),
  )

  expect_tilts(
    steps_in(stride_packets(), ReportSettings { ..default_report, forward, up })[each(0..3)],
    expected,
  )
}

test "a direction's length doesn't matter, to the ends of a float's range" {
  (a, b) = (each(5e-324, 1e-200, F64.max_value()), each(5e-324, 1e200, F64.max_value()))
  settings = ReportSettings { ..default_report, forward: [a, a, a], up: [0.0, b, b] }
  expect_tilts(steps_in(stride_packets(), settings)[0], [14.0, 1.73, -39.23, 14.48])
}

test "a foot can roll, and pitch past the vertical" {
  flat = steady(100, -500, 0, 0) + steady(100, 500, 0, 0) + steady(100, 0, 0, 0)
  found = steps_in(
    encode(precise, marked(flat + steady(50, 2000, 0, 0) + steady(50, 0, 20_000, 0), [99], [399]))
  )
  expect found.size == 1
  expect_tilts(found[0], [0.0, -5.0, -100.0, 10.0])
}

test "a still foot has angles of 0" { expect_tilts(steps_in(shuffle())[each(0, 2, 3)], [0.0; 4]) }

test "the sensor's bias doesn't build up from step to step" {
  found = steps_in(encode(within(0.5, 0.1), List.filled(1000, biased_stride()).join([])))
  expect found.size == 1000
  for step in found { expect_tilts(step, [20.0, 0.0, -60.0, 0.0], tolerance: 1.0) }
}

// ## Sample rates, and the default span

// Records the same strides at any rate, and reports on them with no span given.
fn expect_strides(count: Size, part: Size, limits: Settings, tolerance: F64) {
  samples_per_second = 10.0 * F64(part)
  packets = encode(Settings { ..limits, samples_per_second }, strides(count, part))
  found = steps_in(packets, ReportSettings { samples_per_second })
  expect found.size == count
  for step in found { expect_tilts(step, [20.0, 0.0, -60.0, 0.0], tolerance) }
}

test "at 4,000 samples a second, a turning foot doesn't look flat" {
  expect_strides(1000, 400, within(2.0, 0.5), tolerance: 3.0)
}

test "at 100 samples a second, steps have angles unless they're given too long a span" {
  expect_strides(3, 10, within(0.5, 0.1), tolerance: 1.0)

  packing = Settings { ..within(0.5, 0.1), samples_per_second: 100.0 }
  packets = encode(packing, strides(3, 10))
  found = steps_in(packets, ReportSettings { samples_per_second: 100.0, span: 40 })
  expect found.map(step => step.angles) == [none, none, none]
}

test "at a low rate, every step in a minute of racewalking has angles" {
  rate = each(100, 104)

  // A slower sensor misses most of the readings, and has each marker on its next sample.
  var shoe = Walk.new(1), inputs = List<Input>(), marker: Contact? = none
  for millisecond in 0..60_000 {
    (reading, contact) = shoe.next()
    marker = contact else marker
    if millisecond * rate >= 1000 * inputs.size { inputs.push((reading, marker.take())) }
  }

  packing = Settings {
    ..within(0.5, 0.1),
    degrees_per_second_per_count: walk.degrees_per_second_per_count,
    samples_per_second: F64(rate),
  }

  found = steps_in(encode(packing, inputs), ReportSettings { samples_per_second: F64(rate) })
  expect found.size == 95 and found.all(step => step.angles is not none)
}

// This is from 80 to 6,250 samples a second.
type Part = Int where 8 <= it <= 625

// A pitch can be out by the two limits, and a foot that turns by twice the limit can look still.
test "the same strides have the same angles at any sample rate" (part: Part, is_coarse: Bool) {
  (limit, contact_limit) = if is_coarse { (2.0, 0.5) } else { (0.1, 0.02) }
  expect_strides(10, part, within(limit, contact_limit), tolerance: 3.0 * limit + contact_limit)
}

// Checks that a still foot's step has angles if it lasts this many samples, and not one fewer.
fn expect_default_span(samples_per_second: F64, span: Size) {
  inputs = marked(steady(600, 0, 0, 0), [0, 300], [span - 1, 300 + span])
  found = steps_in(encode(precise, inputs), ReportSettings { samples_per_second })
  expect found.map(step => step.angles is not none) == [false, true]
}

test "with no span given, the shortest step that has angles lasts 40 ms, or 2 to 250 samples" {
  (samples_per_second, span) = each(
    (1.0, 2),
    (10.0, 2),
    (104.0, 4),
    (112.5, 5),
    (1000.0, 40),
    (4000.0, 160),
    (10_000.0, 250),
    (F64.max_value(), 250),
  )

  expect_default_span(samples_per_second, span)
}

test "the default span goes up at just the rate where 40 ms is half a sample more" {
  for span in 2..250 {
    halfway = 25.0 * (F64(span) + 0.5)
    expect_default_span(halfway.nextafter(0.0), span)
    expect_default_span(halfway, span + 1)
  }
}

// ## Gaps, damage and packets that are out of place

test "packets that were sent twice change nothing, and no packets have no steps" {
  expect findings_in(stride_packets().flat_map(bytes => [bytes, bytes].list()))
    == findings_in(stride_packets())
  expect findings_in([]).is_empty()
}

test "a packet that's lost or damaged while the foot is down costs that step" {
  var packets = stride_packets()
  if each(true, false) { _ = packets.remove(8) } else { packets[8][each(0, 12, 29)] ^= 4 }
  expect outline(findings_in(packets))
    == ["99 to 399, contact 0.3", "gap 800 to 899", "1299 to 1599, contact 0.3"]
}

test "a packet that's lost between two steps costs the stride time" {
  expect outline(findings_in(stride_packets()[..5] + stride_packets()[6..])) == [
    "99 to 399, contact 0.3",
    "gap 500 to 599",
    "699 to 999, contact 0.3",
    "1299 to 1599, contact 0.3, stride 0.6",
  ]
}

test "there's no gap before the first packet or after the last" {
  expect outline(findings_in(stride_packets()[1..]))
    == ["699 to 999, contact 0.3", "1299 to 1599, contact 0.3, stride 0.6"]
  expect outline(findings_in(stride_packets()[..15]))
    == ["99 to 399, contact 0.3", "699 to 999, contact 0.3, stride 0.6"]
}

// README.md gives this limit.
test "damage to the first packet shows in decoding, and not in the report" {
  var packets = encode(in_tenths_by_hundreds, strides(3))
  packets[0] = with_bad_checksum(packets[0])
  expect outline(findings_in(packets))
    == ["699 to 999, contact 0.3", "1299 to 1599, contact 0.3, stride 0.6"]
  expect decode_outcome(packets.join([])).1 == :damaged(0, :bad_checksum)
}

test "damage to the last packet shows in decoding, and not in the report" {
  var packets = encode(in_tenths_by_hundreds, strides(3))[..16].list()
  packets[15] = with_bad_checksum(packets[15])
  expect outline(findings_in(packets))
    == ["99 to 399, contact 0.3", "699 to 999, contact 0.3, stride 0.6"]

  (visited, problem) = decode_outcome(packets.join([]))
  expect visited.size == 1500 and problem == :damaged(525, :bad_checksum)
}

// README.md gives this limit.
test "a late packet stops the report, unless the packets are sorted first" {
  var packets = encode(in_tenths_by_hundreds, strides(3))
  packets.swap(8, 9)
  (findings, problem) = report_outcome(packets.join([]))
  expect outline(findings) == ["99 to 399, contact 0.3", "gap 800 to 899"]
  expect problem == :out_of_sequence(325, 1000, 800)

  sorted = packets.sorted_by(bytes => runs_of([bytes])[0].0)
  expect outline(findings_in(sorted)) == [
    "99 to 399, contact 0.3",
    "699 to 999, contact 0.3, stride 0.6",
    "1299 to 1599, contact 0.3, stride 0.6",
  ]
}

test "a packet that goes back, or is another shoe's, stops the report after the steps before it" {
  packets = stride_packets()
  (before, stray, after, problem) = each<(Size, List<u8>, Size, BadRecording)>(
    (5, packets[0], 5, :out_of_sequence(176, 500, 0)),
    (8, other_shoe()[8], 9, :angle_jump(284)),
  )

  received = packets[..before].join([]) + stray + packets[after..].join([])
  expect report_outcome(received) == (findings_in(packets)[..1].list(), problem)
}

test "a failure's offset counts damage and repeats" {
  packets = stride_packets()
  before = concat(["junk", packets[0], packets[1], packets[1], packets[2][..20]])
  expect report_outcome(before + packets[0]).1 == :out_of_sequence(before.size, 200, 0)
  expect report_outcome(before + other_shoe()[2]).1 == :angle_jump(before.size)
}

// README.md gives this limit.
test "another shoe's packet gets past the report just after a gap" {
  expect outline(findings_in(stride_packets()[..7] + other_shoe()[8..]))
    == ["99 to 399, contact 0.3", "gap 700 to 799"]
}

test "a visitor's failure stops the report, and reaches the caller" {
  (last, received) = (each(1..=4), (stride_packets()[..5] + stride_packets()[6..]).join([]))
  var visits = 0
  expect gyropack.report_steps(received, default_report, _ => {
    visits += 1
    if visits == last { fail Stopped {} }
  }) fails Stopped {}

  expect visits == last
}

// ## Settings that are refused

test "a sample rate has to be finite and above 0, even with no bytes" {
  samples_per_second = each(0.0, -1.0, F64.infinity(), F64.nan())
  expect findings_in([], ReportSettings { samples_per_second }) fails BadReportSetting.sample_rate
}

test "a span has to be from 2 to 250, even with no bytes" {
  expect findings_in([], ReportSettings { ..default_report, span: each(2, 250) }).is_empty()
  span = each(Int.min_value(), 0, 1, 251, Int.max_value())
  expect findings_in([], ReportSettings { ..default_report, span }) fails BadReportSetting.span
}

test "a direction has to be finite and not zero, even with no bytes" {
  var bad = [1.0; 3]
  bad[each(0..3)] = each(F64.nan(), F64.infinity(), -F64.infinity())
  for vector in [bad, [0.0, 0.0, 0.0], [-0.0, 0.0, -0.0]] {
    expect findings_in([], ReportSettings {
      ..default_report,
      forward: vector,
    }) fails BadReportSetting.forward

    expect findings_in([], ReportSettings {
      ..default_report,
      up: vector,
    }) fails BadReportSetting.up
  }
}

fn leaning(degrees: F64) -> [F64; 3] {
  [degrees.to_radians().sin(), 0.0, degrees.to_radians().cos()]
}

test "forward has to be at least 10° from up and from down, even with no bytes" {
  for forward in [[1.0, 0.0, 5.0], leaning(10.0), leaning(170.0), leaning(-10.0)] {
    expect findings_in([], ReportSettings { ..default_report, forward }).is_empty()
  }

  for forward in [
    [0.0, 0.0, -1.0],
    [1.0, 0.0, 6.0],
    leaning(10.0 - 1e-12),
    leaning(170.0 + 1e-12),
  ] {
    expect findings_in([], ReportSettings {
      ..default_report,
      forward,
    }) fails BadReportSetting.forward_along_up
  }
}

test "of several settings that are wrong, the first is named" {
  var settings = ReportSettings {
    samples_per_second: 0.0,
    forward: [0.0; 3],
    up: [0.0; 3],
    span: 1,
  }

  expect findings_in([], settings) fails BadReportSetting.sample_rate
  settings.samples_per_second = 1000.0
  expect findings_in([], settings) fails BadReportSetting.forward
  settings.forward = [0.0, 0.0, 1.0]
  expect findings_in([], settings) fails BadReportSetting.up
  settings.up = [0.0, 0.0, 2.0]
  expect findings_in([], settings) fails BadReportSetting.forward_along_up
  settings.forward = [1.0, 0.0, 0.0]
  expect findings_in([], settings) fails BadReportSetting.span
  settings.span = none
  expect findings_in([], settings).is_empty()
}

test "a bad setting is refused before any step, and says what's wrong" {
  gyropack.report_steps(
    stride_packets().join([]),
    ReportSettings { ..default_report, span: 1 },
    _ => { panic("nothing should be reported") },
  ) catch BadReportSetting(problem) {
    expect "{problem}" == "span has to be from 2 to 250"
    return
  }

  panic("the span should be refused")
}

// ## Against a plain report

// Whether these are the indexes of a step's landing and takeoff, among the samples that arrived.
fn is_step(samples: [Sample], from: Int, to: Int) -> Bool {
  samples[from].contact == :landing
    and samples[to].contact == :takeoff
    and samples[to].number - samples[from].number == to - from
    and samples[from + 1..to].all(sample => sample.contact is none)
}

fn marker_before(samples: [Sample], at: Size) -> Size? {
  samples[..at].find_last_where(sample => sample.contact is not none)
}

// The gaps and steps that the rules call for, apart from the steps' angles.
fn plain_findings(samples: [Sample], rate: F64) -> List<Finding> {
  var findings = List<Finding>()
  for to, sample in samples {
    if to > 0 and sample.number != samples[to - 1].number + 1 {
      findings.push(:gap(samples[to - 1].number + 1, sample.number - 1))
    }

    from = marker_before(samples, to) else continue
    if not is_step(samples, from, to) { continue }

    var stride_seconds: F64? = none
    if marker_before(samples, from) is some(left)
        and marker_before(samples, left) is some(landed)
        and is_step(samples, landed, left)
        and samples[from].number - samples[left].number == from - left {
      stride_seconds = F64(from - landed) / rate
    }

    (landing, takeoff) = (samples[from].number, sample.number)
    contact_seconds = F64(to - from) / rate
    findings.push(:step(Step { landing, takeoff, contact_seconds, stride_seconds, angles: none }))
  }

  findings
}

// `down` has the orientations from the step's landing to its takeoff.
fn expect_plain_angles(step: Step, down: [plain.Quaternion], settings: ReportSettings) {
  span = settings.span else panic("the test should give a span")
  expect (step.angles is none) == (down.size <= span or step.contact_seconds > 2.0)
  angles = step.angles else return

  turns = List.filled_by(down.size - 1, at => plain.degrees_between(down[at], down[at + 1]))
  sums = List.filled_by(down.size - span, at => turns[at..at + span].sum())
  flat_at = angles.flat_sample - step.landing
  expect angles.flat_degrees.is_near(sums[flat_at - span / 2], 1e-9)
  expect sums.all(degrees => angles.flat_degrees <= degrees + 0.00001)

  for (tilt, now) in [(angles.at_landing, down[0]), (angles.at_takeoff, down[down.size - 1])] {
    (pitch, roll) = plain.tilt(settings.forward, settings.up, now, down[flat_at])
    expect plain.degrees_apart(tilt.pitch, pitch) < 1e-6 and tilt.pitch.abs() <= 180.0
    expect tilt.roll.is_near(roll, 1e-6)
  }
}

// Stretches of steady readings, from still to violent, with a marker about once in `spacing`.
fn drawn_inputs(edit rng: random.Rng, samples: Size, spacing: Int) -> List<Input> {
  var inputs = List<Input>(), reading = Reading { x: 0, y: 0, z: 0 }, is_down = false
  for _ in 0..samples {
    if rng.chance(0.2) {
      divisor = [1, 1, 100, 40_000][rng.below(4)]
      [x, y, z] = List.filled_by(3, _ => i16((rng.below(65_536) - 32_768) / divisor))[..] else never
      reading = Reading { x, y, z }
    }

    var contact: Contact? = none
    if rng.below(spacing) == 0 {
      if rng.chance(0.8) { is_down = not is_down }
      contact = if is_down { :landing } else { :takeoff }
    }

    inputs.push((reading, contact))
  }

  inputs
}

// The two directions are always more than 10° apart, and seldom square.
fn drawn_settings(edit rng: random.Rng, samples_per_second: F64, span: Int) -> ReportSettings {
  var forward = [0.0; 3], up = [0.0; 3]
  for i in 0..3 { (forward[i], up[i]) = (rng.float() - 0.5, rng.float() - 0.5) }
  axis = rng.below(3)
  forward[axis] = if rng.chance(0.5) { 1.0 } else { -1.0 }
  up[(axis + 1 + rng.below(2)) % 3] = if rng.chance(0.5) { 2.0 } else { -2.0 }
  ReportSettings { samples_per_second, forward, up, span }
}

// The indexes of the packets that a link delivers. It loses and repeats some, and now and then goes
// back to an older one.
fn drawn_order(edit rng: random.Rng, count: Size) -> List<Int> {
  var order = List<Int>()
  for index in 0..count {
    if rng.chance(0.1) { continue }
    order.grow_by(1 + rng.below(2), index)
    if rng.chance(0.005) { order.push(rng.below(index + 1)) }
  }

  order
}

test "whatever the movement and the link, the report agrees with a plain one" (seed: u64) {
  var rng = random.new(seed)
  settings = drawn_settings(edit rng, [2.5, 4.0, 1000.0][rng.below(3)], 2 + rng.below(5))
  packing = Settings { ..precise, samples_per_second: 100.0, packet_samples: 1 + rng.below(12) }
  packets = encode(packing, drawn_inputs(edit rng, 300, 1 + rng.below(8)))

  var received = List<u8>(), samples = List<Sample>(), problem: BadRecording? = none, last = -1
  for index in drawn_order(edit rng, packets.size) {
    bytes = packets[index]
    received.extend(bytes[if rng.chance(0.1) { 1 + rng.below(bytes.size) } else { 0 }..])

    // A packet that has lost its start is still whole if the bytes before it happen to be the same.
    if not received.ends_with(bytes) { continue }

    good = Packet.read(bytes)
    if problem is none and index < last {
      expected = samples[samples.size - 1].number + 1
      problem = :out_of_sequence(received.size - bytes.size, expected, good.first_sample)
    } else if problem is none and index > last {
      samples.append(good.samples().list())
    }

    last = index
  }

  var (findings, stopped_by) = report_outcome(received, settings)
  for edit finding in findings {
    if edit finding is :step(step) {
      down = samples.filter(sample => step.landing <= sample.number <= step.takeoff)
      expect_plain_angles(step, down.map(sample => sample.orientation.quaternion()), settings)
      step.angles = none
    }
  }

  expect findings == plain_findings(samples, settings.samples_per_second)
  expect stopped_by == problem
}

// ## Against the original readings

// Checks each step's angles against the readings as they add up in floating point. Returns how many
// steps had any.
fn expect_near_original(inputs: [Input], packing: Settings, settings: ReportSettings) -> Int {
  unit = packing.degrees_per_second_per_count / packing.samples_per_second
  var originals = List<plain.Quaternion>(), sum = plain.unrotated
  for (reading, _) in inputs {
    sum = plain.turned(sum, [F64(reading.x) * unit, F64(reading.y) * unit, F64(reading.z) * unit])
    originals.push(sum)
  }

  allowed = packing.limit_degrees + packing.contact_limit_degrees
  found = steps_in(encode(packing, inputs), settings)
  for step in found {
    angles = step.angles else continue

    // The flat angle hides no movement, anywhere in its span.
    span = settings.span else panic("the test should give a span")
    chosen = originals[angles.flat_sample - span / 2..][..span + 1]
    furthest = angles.flat_degrees + 2.0 * packing.limit_degrees
    expect chosen.all(a => chosen.all(b => plain.degrees_between(a, b) <= furthest))

    flat = originals[angles.flat_sample]
    for (tilt, number) in [(angles.at_landing, step.landing), (angles.at_takeoff, step.takeoff)] {
      (pitch, roll) = plain.tilt(settings.forward, settings.up, originals[number], flat)
      expect tilt.roll.is_near(roll, allowed)
      if min(roll.abs(), tilt.roll.abs()) <= 45.0 {
        expect plain.degrees_apart(tilt.pitch, pitch) <= 1.5 * allowed
      }
    }
  }

  found.count(step => step.angles is not none)
}

test "whatever the movement, the angles are within the limits of the original readings'" (
  seed: u64,
) {
  var rng = random.new(seed)
  (a, b) = ([0.001, 0.5, 10.0][rng.below(3)], [0.001, 0.5, 10.0][rng.below(3)])
  packing = Settings {
    ..precise,
    samples_per_second: [100.0, 1000.0][rng.below(2)],
    limit_degrees: max(a, b),
    contact_limit_degrees: min(a, b),
    samples_before_contact: 0,
    samples_after_contact: 0,
  }

  settings = drawn_settings(edit rng, packing.samples_per_second, 2 + rng.below(9))
  expect expect_near_original(drawn_inputs(edit rng, 1000, 12), packing, settings) > 0
}

// Each swing is undone by the next, so that many pairs of samples have the same orientation.
fn drawn_rocking(edit rng: random.Rng, samples: Size) -> List<Input> {
  var inputs = List<Input>()
  while inputs.size < samples {
    [x, y, z] = List.filled_by(3, _ => i16(rng.below(20_001) - 10_000))[..] else never
    length = 1 + rng.below(20)
    inputs.append(steady(length, x, y, z) + steady(length, -x, -y, -z))
  }

  inputs[..samples]
}

test "however a foot rocks, its flat angle shows how far it moved" (seed: u64) {
  var rng = random.new(seed)
  limit = [0.001, 0.1, 2.0][rng.below(3)]
  settings = drawn_settings(edit rng, 1000.0, 2 + rng.below(40))
  inputs = marked(drawn_rocking(edit rng, 400), [0, 200], [199, 399])
  packing = Settings { ..within(limit, limit), packet_samples: 1 + rng.below(400) }
  expect expect_near_original(inputs, packing, settings) == 2
}

// A header's rounding changes a quaternion's length, and here asin would turn that into 0.003°.
test "a shoe that's on its side or upside down is within the smallest limits" {
  (x, y) = each<(i16, i16)>((9000, 0), (-9000, 0), (0, 18_000), (0, -18_000))
  contact = marked(steady(60, 0, 0, 0) + steady(100, x, y, 0), [0], [159])
  inputs = List.filled(20, steady(7, 3000, -5000, 7000) + contact).join([])
  packing = Settings { ..precise, limit_degrees: 0.001, contact_limit_degrees: 0.001 }
  expect expect_near_original(inputs, packing, ReportSettings { ..default_report, span: 40 }) == 20
}
