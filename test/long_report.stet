// Reports on a whole 50 km race with the built code, and then on one contact that's just as long.
// Every step is compared with the readings as they add up in floating point.

import gyropack { Encoder, Reading, ReportSettings, Settings, Step, Tilt }
import ../demo/walk { Walk }

const samples = 4 * 3_600_000

const settings = Settings {
  degrees_per_second_per_count: walk.degrees_per_second_per_count,
  samples_per_second: walk.samples_per_second,
  limit_degrees: 0.1,
  contact_limit_degrees: 0.02,
}

const allowed = settings.limit_degrees + settings.contact_limit_degrees

// The directions that the sensor's x, y and z point in, along the axes that it had at the start.
type Axes = [[F64; 3]; 3]

// Repeats the same walk, a step at a time.
type Referee {
  shoe: Walk = Walk.new(1),
  axes: Axes = [[1.0, 0.0, 0.0], [0.0, 1.0, 0.0], [0.0, 0.0, 1.0]],
  number: Int = -1,
}

fn Referee.axes_at(edit self, number: Int) -> Axes {
  if number <= @number { panic("a step is out of order") }
  while @number < number {
    (reading, _) = @shoe.next()
    @turn([F64(reading.x), F64(reading.y), F64(reading.z)])
    @number += 1
  }

  @axes
}

// This is Rodrigues' formula.
fn Referee.turn(edit self, counts: [F64; 3]) {
  size = dot(counts, counts).sqrt()
  if size == 0.0 { return }
  angle = (size * walk.degrees_per_second_per_count / walk.samples_per_second).to_radians()
  (cosine, sine) = (angle.cos(), angle.sin())
  pole = [counts[0] / size, counts[1] / size, counts[2] / size]

  before = @axes
  for part in 0..3 {
    row = [before[0][part], before[1][part], before[2][part]]
    for i in 0..3 {
      (j, k) = ((i + 1) % 3, (i + 2) % 3)
      @axes[i][part] = cosine * row[i]
        + sine * (row[j] * pole[k] - row[k] * pole[j])
        + (1.0 - cosine) * dot(row, pole) * pole[i]
    }
  }
}

fn dot(a: [F64; 3], b: [F64; 3]) -> F64 { a[0] * b[0] + a[1] * b[1] + a[2] * b[2] }

fn Referee.check(edit self, step: Step) {
  angles = step.angles else panic("a step has no angles")
  landing = @axes_at(step.landing)
  [_, _, vertical] = @axes_at(angles.flat_sample)
  check_tilt(angles.at_landing, landing, vertical)
  check_tilt(angles.at_takeoff, @axes_at(step.takeoff), vertical)
}

fn check_tilt(tilt: Tilt, axes: Axes, vertical: [F64; 3]) {
  pitch = dot(vertical, axes[0]).atan2(dot(vertical, axes[2])).to_degrees()
  roll = dot(vertical, axes[1]).asin().to_degrees()
  if not tilt.roll.is_near(roll, allowed) { panic("a roll is too far off") }
  if not tilt.pitch.is_near(pitch, 1.5 * allowed) { panic("a pitch is too far off") }
}

fn race() {
  var encoder = Encoder.new(settings), shoe = Walk.new(1), recording = List<u8>(), steps_left = 0
  for _ in 0..samples {
    (reading, contact) = shoe.next()
    encoder.push(reading, contact, bytes => recording.extend(bytes))

    // The walk starts in the air, so each takeoff ends a step.
    if contact == :takeoff { steps_left += 1 }
  }

  encoder.finish(bytes => recording.extend(bytes))

  var referee = Referee {}
  options = ReportSettings { samples_per_second: walk.samples_per_second }
  gyropack.report_steps(recording, options, finding => {
    :step(step) = finding else panic("no samples are missing")
    referee.check(step)
    steps_left -= 1
  })

  if steps_left != 0 { panic("the steps were miscounted") }
}

// The foot spins all the time, apart from one span near the end. The report is told that all of
// this took a second, so it has to search the whole contact.
fn long_contact() {
  still_from = samples - 1000

  var encoder = Encoder.new(settings), recording = List<u8>()
  for number in 0..=samples {
    is_still = still_from < number <= still_from + 250
    contact: gyropack.Contact? = if number == 0 {
      :landing
    } else if number == samples {
      :takeoff
    } else {
      none
    }

    reading = Reading { x: 0, y: 0, z: if is_still { 0 } else { 10_000 } }
    encoder.push(reading, contact, bytes => recording.extend(bytes))
  }

  encoder.finish(bytes => recording.extend(bytes))

  var flat_samples = List<Int?>()
  options = ReportSettings { samples_per_second: F64(samples), span: 250 }
  gyropack.report_steps(recording, options, finding => {
    :step(step) = finding else panic("no samples are missing")
    flat_samples.push(step.angles?.flat_sample)
  })

  if flat_samples != [still_from + 125] { panic("the flat sample wasn't found") }
}

fn main() {
  race()
  long_contact()
}
