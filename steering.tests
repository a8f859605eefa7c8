// These are about 0.5 and 0.001 degrees.
const loose = rotation.one / 230
const tight = rotation.one / 115_000

const tilted = Turn { x: 300_000_000, y: -500_000_000, z: 100_000_000 }.rotation()

fn turning(start: Orientation, turn: Turn, chord: Int) -> Lookahead {
  var ahead = Lookahead.new(), original = start
  for _ in 0..lookahead.capacity {
    original = original.then(turn.rotation())
    ahead.push(Target { original, chord, contact: none })
  }

  ahead
}

fn samples_kept(start: Orientation, change: Change, ahead: Lookahead) -> Int {
  step = (turn.still.changed(change) else panic("the change is out of range")).rotation()
  var decoded = start
  for index in 0..ahead.size {
    decoded = decoded.then(step)
    if not decoded.is_within(ahead.get(index).chord, ahead.get(index).original) { return index }
  }

  ahead.size
}

test "one coarse change follows a steady turn, and makes up for earlier error" {
  ahead = turning(tilted, Turn { x: 1_000_000, y: -700_000, z: 31_415 }, loose)
  astray = tilted.then(Turn { x: 0, y: 3_000_000, z: -3_000_000 }.rotation())
  change = choose_change(astray, turn.still, ahead)
  expect samples_kept(astray, change, ahead) == lookahead.capacity
  expect change.coarseness >= 13
}

test "a tighter limit gets a finer change" {
  steady_turn = Turn { x: 1_234_567, y: -765_432, z: 31_415 }
  rough = choose_change(tilted, turn.still, turning(tilted, steady_turn, loose))
  fine = choose_change(tilted, turn.still, turning(tilted, steady_turn, tight))
  expect fine.coarseness <= rough.coarseness - 7
}

// This is 45 degrees and a 10-degree correction on each axis, but no more than 88 degrees in all.
type Reach = Int where -515_000_000 <= it <= 515_000_000

test "the longest code all but hits any sample" (start: Turn, current: Turn, reach: [Reach; 3]) {
  [x, y, z] = reach
  shorten = if x * x + y * y + z * z > 825_000_000 * 825_000_000 { 92 } else { 100 }
  decoded = start.rotation()
  step = Turn { x: x * shorten / 100, y: y * shorten / 100, z: z * shorten / 100 }.rotation()
  next = Target { original: decoded.then(step), chord: tight / 100, contact: none }
  first = ball_for(decoded, next, 1) else panic("the turn is out of reach")
  expect meets_limit(decoded, current, exact_change(decoded, current, next, first), next)
}

test "an aim that misses the next sample is turned down" {
  next = Target { original: tilted, chord: tight, contact: none }
  astray = Ball { x: 1_000_000, y: 0, z: 0, radius: 1000 }
  expect coarsest_change(tilted, turn.still, next, astray) is none
}

test "the overlap of two balls" {
  big = Ball { x: 0, y: 0, z: 0, radius: 1000 }
  inside = Ball { x: 300, y: 0, z: -400, radius: 500 }
  expect big.overlap(inside) == inside and inside.overlap(big) == inside
  expect big.overlap(Ball { ..big, y: 1024, radius: 536 }) == Ball { ..big, y: 744, radius: 256 }
  expect big.overlap(Ball { ..big, x: 1500, radius: 400 }).radius < 0
}
