// Picks the steps and gaps out of one shoe's samples as they go by, and measures each step.

import ./format { Sample, SampleNumber }
import ./mounting { Mounting, Tilt }
import ./rotation { Orientation }

part proofs/steps

// A landing whose next marker is a takeoff, with no sample missing between them.
pub data Step {
  landing: SampleNumber,
  takeoff: SampleNumber,
  contact_seconds: F64,

  // The time since the previous step's landing. It's none if another marker or a gap came between
  // the two steps.
  stride_seconds: F64?,

  // This is none if the foot was down for less than a span, or for more than 2 seconds.
  angles: FootAngles?,
}

pub data FootAngles {
  // The foot is taken to lie flat halfway along the span in which it turned least in all.
  // `flat_degrees` is the sum of that span's angles, from each sample to the next.
  flat_sample: SampleNumber,
  flat_degrees: F64,
  at_landing: Tilt,
  at_takeoff: Tilt,
}

// A gap has the first and last samples that are missing.
pub type Finding = step(Step) | gap(first: SampleNumber, last: SampleNumber)

const max_contact_seconds = 2.0
pub const min_span = 2
pub const max_span = 250

pub type Span = Int where min_span <= it <= max_span

// A report's settings, once they've been checked.
pub data Gauge { samples_per_second: F64, mounting: Mounting, span: Span }

// The sample halfway along a span, and how far the foot turned in that span.
type Flat { number: SampleNumber, orientation: Orientation, degrees: F64 }

// A foot that has landed. `stride_start` is the landing of the step that led straight to this one,
// and `flat` is from the stillest span so far.
type Stance { landing: Sample, stride_start: SampleNumber?, flat: Flat? = none }

// The foot is :swinging from a step's takeoff, which had this landing, until the next marker.
type Phase = unknown | down(Stance) | swinging(landing: SampleNumber)

// This is a power of two, and has room for both ends of the longest span.
const ring_size = 256

type Totals = [F64; max_span + 1]

pub type Finder {
  pub readonly gauge: Gauge,
  latest: SampleNumber? = none,
  phase: Phase = :unknown,

  // The latest orientations, each at its sample's number modulo the size.
  ring: [Orientation; ring_size] = [rotation.unrotated; ring_size],

  // While the foot is down, `turned[n]` is how far it has turned in the latest n samples.
  turned: Totals = [0.0; max_span + 1],

  // For proofs, these are all the samples that were added.
  pub readonly seen: ProofOnly<List<Sample>> = proof_only([]),
}
  claim @latest == @seen.last()?.number and @phase.is_after(@seen)
  claim if @phase is :down(stance) {
    is_ring_of(@ring, from_marker(@seen))
      and are_totals_of(@turned, from_marker(@seen), @gauge.span)
      and is_flat_of(stance.flat, from_marker(@seen), @gauge.span)
  }
  claim identical(@turned[0], 0.0)

pub fn Finder.new(gauge: Gauge) -> Finder { Finder { gauge } }

// Takes the next sample that arrived, and returns the gap that's before it or the step that it
// ends.
pub fn Finder.add(edit self, sample: Sample) -> Finding? {
  require (@latest else -1) < sample.number

  claim @seen == old @seen + [sample] and identical(@gauge, old @gauge)
  claim is_finding_of(result, @seen, @gauge)
  claim never panics

  spec before = @seen
  @seen = proof_only(@seen + [sample])
  prove @seen[..@seen.size - 1] == before
  expected = (@latest else sample.number - 1) + 1
  @latest = sample.number
  @ring[sample.number % ring_size] = sample.orientation

  if sample.number > expected {
    // The missing samples may have had markers.
    @phase = Phase.unknown.after(sample)
    return :gap(expected, sample.number - 1)
  }

  var finding: Finding? = none
  if edit @phase is :down(stance) {
    spec flat_before = stance.flat
    previous = @ring[(sample.number - 1) % ring_size]
    add_turn(edit @turned, @gauge.span, sample.orientation.degrees_from(previous))
    stance.try_span(sample.number, @gauge.span, @turned[@gauge.span], @ring)
    proof {
      down = from_marker(before)
      prove previous == down[down.size - 1].orientation
      totals_move_on(old @turned, @turned, down, sample, @gauge.span)
      prove is_ring_of(@ring, down + [sample])
      flat_moves_on(flat_before, stance.flat, down, sample, @gauge.span)
      prove down + [sample] == @seen[up_to_previous(@seen).size - 1..]
    }

    if sample.contact == :takeoff { finding = :step(@gauge.measure(stance, sample)) }
  }

  @phase = @phase.after(sample)
  finding
}

fn Phase.after(self, sample: Sample) -> Phase {
  match (sample.contact, self) {
    (none, _) => self
    (some(:landing), :swinging(start)) => :down(Stance { landing: sample, stride_start: start })
    (some(:landing), _) => :down(Stance { landing: sample, stride_start: none })
    (some(:takeoff), :down(stance)) => :swinging(stance.landing.number)
    (some(:takeoff), _) => :unknown
  }
}

// Each total is a sum of its own. One running total would keep the rounding of a whole contact.
fn add_turn(edit turned: Totals, span: Span, degrees: F64) {
  claim identical(turned[0], old turned[0])
  claim every count in 1..=span { identical(turned[count], (old turned)[count - 1] + degrees) }

  for count in reverse 0..span { turned[count + 1] = turned[count] + degrees }
}

// Keeps the span that ends at this sample, if the foot turned less in it than in any so far.
fn Stance.try_span(
  edit self,
  last: SampleNumber,
  span: Span,
  degrees: F64,
  ring: [Orientation; ring_size],
) {
  first = last - span
  if first < @landing.number { return }
  if @flat is not some(best) or degrees < best.degrees {
    middle = first + span / 2
    @flat = Flat { number: middle, orientation: ring[middle % ring_size], degrees }
  }
}

fn Gauge.measure(self, stance: Stance, takeoff: Sample) -> Step {
  landing = stance.landing.number
  Step {
    landing,
    takeoff: takeoff.number,
    contact_seconds: F64(takeoff.number - landing) / @samples_per_second,
    stride_seconds: stance.stride_start.map(start => F64(landing - start) / @samples_per_second),
    angles: @angles(stance, takeoff),
  }
}

fn Gauge.angles(self, stance: Stance, takeoff: Sample) -> FootAngles? {
  if F64(takeoff.number - stance.landing.number) > max_contact_seconds * @samples_per_second {
    return none
  }

  flat = try stance.flat
  FootAngles {
    flat_sample: flat.number,
    flat_degrees: flat.degrees,
    at_landing: @mounting.tilt(stance.landing.orientation, flat.orientation),
    at_takeoff: @mounting.tilt(takeoff.orientation, flat.orientation),
  }
}
