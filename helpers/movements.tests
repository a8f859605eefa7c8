// Movements for the tests to record. For a racewalk, see demo/walk.stet.

import random
import ../gyropack { Contact, Reading }

// What one `push` is given.
pub type Input = (Reading, Contact?)

pub fn steady(samples: Size, x: i16, y: i16, z: i16) -> List<Input> {
  List.filled(samples, (Reading { x, y, z }, none))
}

// Random readings over the whole scale, with a landing on about one in a hundred.
pub fn shaking(samples: Size) -> List<Input> {
  var rng = random.new(1), inputs = List<Input>()
  for _ in 0..samples {
    [x, y, z] = [i16.wrap(rng.next()), i16.wrap(rng.next()), i16.wrap(rng.next())]
    inputs.push((Reading { x, y, z }, if rng.chance(0.01) { :landing } else { none }))
  }

  inputs
}

pub fn marked(take inputs: List<Input>, landings: [Int], takeoffs: [Int]) -> List<Input> {
  for number in landings { inputs[number].1 = :landing }
  for number in takeoffs { inputs[number].1 = :takeoff }
  inputs
}

pub fn unmarked(inputs: [Input]) -> List<Input> { inputs.map(((reading, _)) => (reading, none)) }

// In each stride the heel lands, the foot lies flat, and the toe pushes off. A stride has six parts
// of this many readings. If a count is 0.1° a second and a part lasts a tenth of a second, the foot
// lands at a pitch of 20° and takes off at -60°.
pub fn strides(count: Size, part: Size = 100) -> List<Input> {
  down = steady(part, 0, 2000, 0) + steady(part, 0, 0, 0) + steady(part, 0, 6000, 0)
  stride = steady(part, 0, -2000, 0) + down + steady(2 * part, 0, -3000, 0)
  List.filled(count, marked(stride, [part - 1], [4 * part - 1])).join([])
}

// A reading that's kept up for a while, with a marker or none on its first sample. A test can have
// these generated.
pub data Stretch { reading: Reading, extra_samples: u8, contact: Contact? }

pub type Stretches = List<Stretch> where it.size <= 12

pub fn inputs_of(stretches: [Stretch]) -> List<Input> {
  var inputs = List<Input>()
  for stretch in stretches {
    inputs.push((stretch.reading, stretch.contact))
    inputs.grow_by(stretch.extra_samples, (stretch.reading, none))
  }

  inputs
}
