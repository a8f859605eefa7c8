import ./gyropack { Contact, Encoder, Reading, Settings }

const recorded = Settings {
  degrees_per_second_per_count: 0.1,
  samples_per_second: 1000.0,
  limit_degrees: 0.01,
  contact_limit_degrees: 0.01,
  packet_samples: 100,
}

const usual = ReportSettings { samples_per_second: 1000.0 }

type Input = (Reading, Contact?)

fn steady(samples: Size, x: i16, y: i16, z: i16) -> List<Input> {
  List.filled(samples, (Reading { x, y, z }, none))
}

fn marked(take inputs: List<Input>, landings: [Int], takeoffs: [Int]) -> List<Input> {
  for number in landings { inputs[number].1 = :landing }
  for number in takeoffs { inputs[number].1 = :takeoff }
  inputs
}

fn stride() -> List<Input> {
  down = steady(100, 0, 2000, 0) + steady(100, 0, 0, 0) + steady(100, 0, 6000, 0)
  marked(steady(100, 0, -2000, 0) + down + steady(200, 0, -3000, 0), [99], [399])
}

fn encode(inputs: [Input], settings: Settings = recorded) -> List<List<u8>> {
  var coder = Encoder.new(settings), packets = List<List<u8>>()
  for (reading, contact) in inputs { coder.push(reading, contact, bytes => packets.push(bytes)) }
  coder.finish(bytes => packets.push(bytes))
  packets
}

// Three strides, in 18 packets.
fn walk() -> List<List<u8>> { encode(stride() + stride() + stride()) }

fn findings_in(packets: [List<u8>], settings: ReportSettings = usual) -> List<Finding> {
  var findings = List<Finding>()
  gyropack.report_steps(packets.join([]), settings, finding => findings.push(finding))
  findings
}

// The findings' numbers and times.
fn outline(findings: [Finding]) -> List<Text> {
  findings.map(finding => match finding {
    :step(step) => {
      stride_time = if step.stride_seconds is some(seconds) { ", stride {seconds}" } else { "" }
      "{step.landing} to {step.takeoff}, contact {step.contact_seconds}{stride_time}"
    }
    :gap(first, last) => "gap {first} to {last}"
  })
}

test "each step has its numbers and times" {
  expect walk().size == 18
  expect outline(findings_in(walk())) == [
    "99 to 399, contact 0.3",
    "699 to 999, contact 0.3, stride 0.6",
    "1299 to 1599, contact 0.3, stride 0.6",
  ]

  expect outline(findings_in(walk(), ReportSettings { samples_per_second: 500.0 })) == [
    "99 to 399, contact 0.6",
    "699 to 999, contact 0.6, stride 1.2",
    "1299 to 1599, contact 0.6, stride 1.2",
  ]
}

test "packets that were sent twice change nothing, and no packets have no steps" {
  expect findings_in(walk().flat_map(bytes => [bytes, bytes].list())) == findings_in(walk())
  expect findings_in([]).is_empty()
}

// A still foot, whose markers don't alternate.
fn shuffle() -> List<List<u8>> {
  landings = [100, 150, 700, 1000, 1100, 3200, 5300]
  encode(marked(steady(5400, 0, 0, 0), landings, [10, 400, 450, 739, 1040, 3100, 5201]))
}

test "a stray marker makes no step, and breaks the stride" {
  expect outline(findings_in(shuffle())) == [
    "150 to 400, contact 0.25",
    "700 to 739, contact 0.039",
    "1000 to 1040, contact 0.04, stride 0.3",
    "1100 to 3100, contact 2, stride 0.1",
    "3200 to 5201, contact 2.001, stride 2.1",
  ]
}

test "a packet that's lost or damaged while the foot is down costs that step" {
  var packets = walk()
  if each(true, false) { _ = packets.remove(8) } else { packets[8][each(0, 12, 29)] ^= 4 }
  expect outline(findings_in(packets))
    == ["99 to 399, contact 0.3", "gap 800 to 899", "1299 to 1599, contact 0.3"]
}

test "a packet that's lost between two steps costs the stride time" {
  expect outline(findings_in(walk()[..5] + walk()[6..])) == [
    "99 to 399, contact 0.3",
    "gap 500 to 599",
    "699 to 999, contact 0.3",
    "1299 to 1599, contact 0.3, stride 0.6",
  ]
}

test "there's no gap before the first packet or after the last" {
  expect outline(findings_in(walk()[1..]))
    == ["699 to 999, contact 0.3", "1299 to 1599, contact 0.3, stride 0.6"]
  expect outline(findings_in(walk()[..15]))
    == ["99 to 399, contact 0.3", "699 to 999, contact 0.3, stride 0.6"]
}

// What a report gives, and what stops it.
fn outcome_of(bytes: [u8], settings: ReportSettings = usual) -> (List<Finding>, BadRecording?) {
  var findings = List<Finding>()
  gyropack.report_steps(
    bytes,
    settings,
    finding => findings.push(finding),
  ) catch BadRecording(problem) {
    return (findings, problem)
  }

  (findings, none)
}

fn other_shoe() -> List<List<u8>> { encode(steady(1800, 1000, 0, 0)) }

test "a packet that goes back, or is another shoe's, stops the report after the steps before it" {
  packets = walk()
  (before, stray, after, problem) = each<(Size, List<u8>, Size, BadRecording)>(
    (5, packets[0], 5, :out_of_sequence(176, 500, 0)),
    (8, other_shoe()[8], 9, :angle_jump(284)),
  )

  received = packets[..before].join([]) + stray + packets[after..].join([])
  expect outcome_of(received) == (findings_in(packets)[..1].list(), problem)
}

test "a failure's offset counts damage and repeats" {
  packets = walk()
  before = concat(["junk", packets[0], packets[1], packets[1], packets[2][..20]])
  expect outcome_of(before + packets[0]).1 == :out_of_sequence(before.size, 200, 0)
  expect outcome_of(before + other_shoe()[2]).1 == :angle_jump(before.size)
}

// README.md gives this limit.
test "another shoe's packet gets past the report just after a gap" {
  expect outline(findings_in(walk()[..7] + other_shoe()[8..]))
    == ["99 to 399, contact 0.3", "gap 700 to 799"]
}

test "a sample rate has to be finite and above 0, even with no bytes" {
  samples_per_second = each(0.0, -1.0, F64.infinity(), F64.nan())
  expect findings_in([], ReportSettings { samples_per_second }) fails BadReportSetting.sample_rate
}

data Busy {}

test "a visitor's failure stops the report, and reaches the caller" {
  (last, received) = (each(1..=4), (walk()[..5] + walk()[6..]).join([]))
  var visits = 0
  expect gyropack.report_steps(received, usual, _ => {
    visits += 1
    if visits == last { fail Busy {} }
  }) fails Busy {}

  expect visits == last
}
