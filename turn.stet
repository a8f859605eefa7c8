// The turns that the decoder adds up, and the coarse changes from one to the next that are sent.

import ./rotation { Orientation }

// A turn has 30 bits after the point, so its unit is about a ten-millionth of a degree.
pub const fraction_bits = 30
pub const dropped_bits = rotation.fraction_bits - fraction_bits

const max_axis = rotation.max_half_angle >> dropped_bits

pub type Axis = Int where -max_axis <= it <= max_axis

// One sample's rotation about the sensor's own axes. It points along the axis of rotation, and its
// length is half the angle, in radians, with 30 bits after the point.
pub data Turn { x: Axis, y: Axis, z: Axis }

pub const still = Turn { x: 0, y: 0, z: 0 }

pub const max_coarseness = 30

pub type Coarseness = Int where 0 <= it <= max_coarseness

// The difference between two turns, as a count of steps on each axis. A step is 2^coarseness units.
pub data Change { coarseness: Coarseness, x: i32, y: i32, z: i32 }

// Returns none if the change would take the turn out of range.
internal fn Turn.changed(self, change: Change) -> Turn? {
  step = 1 << change.coarseness
  Turn {
    x: try Axis.of(@x + step * change.x),
    y: try Axis.of(@y + step * change.y),
    z: try Axis.of(@z + step * change.z),
  }
}

internal fn Turn.rotation(self) -> Orientation {
  claim result.slack() <= rotation.step_slack
  claim never panics
  claim terminates

  Orientation.of_turn(@x << dropped_bits, @y << dropped_bits, @z << dropped_bits)
}

// The orientation that this turn leads to. None in a packet has too much slack.
internal spec fn Turn.applied_to(self, from: Orientation) -> Orientation {
  opaque
  if from.slack() <= rotation.max_slack { from.then(@rotation()) } else { from }
}

// Returns the turn as degrees about x, y and z. Times the sample rate, that's a gyroscope reading.
pub fn Turn.degrees(self) -> [F64; 3] {
  unit = (2.0 / F64(1 << fraction_bits)).to_degrees()
  [F64(@x) * unit, F64(@y) * unit, F64(@z) * unit]
}
