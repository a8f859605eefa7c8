// The samples that have been recorded but not yet coded. Holding them back lets the encoder see
// where the foot is going, and lets a contact marker tighten the limit of those just before it.

import ./format { Contact }
import ./rotation { Component, Orientation }

pub const capacity = 256

// The decoded orientation has to come within `chord` of `original`.
pub data Target { original: Orientation, chord: Component, contact: Contact? }

type Slot = Int where 0 <= it < capacity
type Count = Int where 0 <= it <= capacity

pub type Lookahead { ring: [Target; capacity], oldest: Slot = 0, pub readonly size: Count = 0 }

pub fn Lookahead.new() -> Lookahead {
  Lookahead { ring: [Target { original: rotation.unrotated, chord: 0, contact: none }; capacity] }
}

// The oldest sample has index 0.
pub inline fn Lookahead.get(self, index: Size) -> Target {
  require index < @size

  @ring[(@oldest + index) % capacity]
}

pub inline fn Lookahead.push(edit self, target: Target) {
  require @size < capacity

  claim @size == old @size + 1 and @get(old @size) == target
  claim every index in 0..old @size { @get(index) == (old self).get(index) }

  @ring[(@oldest + @size) % capacity] = target
  @size += 1
}

// Gives a new limit to the newest `count` samples, or to all of them if there are fewer.
pub fn Lookahead.limit_newest(edit self, count: Size, chord: Component) {
  claim @size == old @size
  claim every index in 0..@size {
    before = (old self).get(index)
    @get(index) == if index >= @size - count { Target { ..before, chord } } else { before }
  }

  for index in max(@size - count, 0)..@size { @ring[(@oldest + index) % capacity].chord = chord }
}

pub inline fn Lookahead.drop_oldest(edit self) {
  require @size > 0

  claim @size == old @size - 1
  claim every index in 0..@size { @get(index) == (old self).get(index + 1) }

  @oldest = (@oldest + 1) % capacity
  @size -= 1
}
