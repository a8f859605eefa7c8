// A made-up racewalk, as a gyroscope on one shoe would record it: the foot's swing, the ringing
// after each landing, a pace that wanders, and the sensor's noise and bias.

import gyropack { Contact, Reading }
import math { tau }
import random

pub const samples_per_second = 1000.0
pub const degrees_per_second_per_count = 2000.0 / 32768.0

// A stride is two steps, so this is 190 steps a minute.
const strides_per_second = 95.0 / 60.0

// A stride starts at a landing, and the foot is on the ground for this share of it.
const takeoff_phase = 0.48

pub type Walk { rng: random.Rng, sample: Int = 0, phase: F64 = 0.7, since_landing: F64 = 1.0 }

pub fn Walk.new(seed: u64) -> Walk { Walk { rng: random.new(seed) } }

pub fn Walk.next(edit self) -> (Reading, Contact?) {
  seconds = F64(@sample) / samples_per_second
  pace = strides_per_second * (1.0 + 0.03 * (seconds / 7.0).sin())
  before = @phase
  @sample += 1
  @phase += pace / samples_per_second
  @since_landing += 1.0 / samples_per_second

  var contact: Contact? = none
  if @phase >= 1.0 {
    (@phase, @since_landing, contact) = (@phase - 1.0, 0.0, :landing)
  } else if before < takeoff_phase <= @phase {
    contact = :takeoff
  }

  // These are in degrees a second. The foot rolls about x, pitches about y and turns about z.
  angle = tau * @phase
  ringing = (-@since_landing / 0.015).exp() * (tau * 60.0 * @since_landing).sin()
  roll = 70.0 * (angle + 0.6).sin() + 50.0 * (3.0 * angle).sin() + 120.0 * ringing
  pitch = 370.0 * (angle - 0.9).sin()
    - 260.0 * (2.0 * angle - 0.3).cos()
    + 300.0 * ringing
    + 90.0 * (3.0 * angle + 1.5).sin()

  yaw = 60.0 * (angle + 2.0).sin() + 40.0 * (2.0 * angle).sin() - 60.0 * ringing
  (Reading { x: @measure(roll), y: @measure(pitch), z: @measure(yaw) }, contact)
}

fn Walk.measure(edit self, degrees_per_second: F64) -> i16 {
  noisy = degrees_per_second + 0.1 + 0.25 * @rng.normal()
  count = (noisy / degrees_per_second_per_count).round().to_int(-32768, 32767)
  i16(count else panic("the walk is faster than the sensor's range"))
}
