// Picks the steps out of one shoe's samples as they go by, and measures each.

import ./format { Sample, SampleNumber }
import ./mounting { Mounting, Tilt }
import ./rotation { Orientation }

// A landing whose next marker is a takeoff, with no sample missing between them.
pub data Step {
  landing: SampleNumber,
  takeoff: SampleNumber,
  contact_seconds: F64,

  // The time since the previous step's landing. It's none if another marker or a gap came between
  // the two steps.
  stride_seconds: F64?,

  // This is none if the foot was down for less than a span, or for more than 2 seconds.
  angles: FootAngles?,
}

pub data FootAngles {
  // The foot is taken to lie flat halfway between the two samples, a span apart, whose orientations
  // are closest. `flat_degrees` is the angle between those, which shows how still it was.
  flat_sample: SampleNumber,
  flat_degrees: F64,
  at_landing: Tilt,
  at_takeoff: Tilt,
}

const max_contact_seconds = 2.0
const max_span = 250

pub type Span = Int where 2 <= it <= max_span

// The sample halfway between two that are a span apart, and the angle between those two.
type Flat { number: SampleNumber, orientation: Orientation, degrees: F64 }

// A foot that has landed. `stride_start` is the landing of the step that led straight to this one,
// and `flat` is from the closest pair so far.
type Stance { landing: Sample, stride_start: SampleNumber?, flat: Flat? = none }

// The foot is :swinging from a step's takeoff, which had this landing, until the next marker.
type Phase = unknown | down(Stance) | swinging(landing: SampleNumber)

// This is a power of two, and has room for both ends of the longest span.
const ring_size = 256

pub type Finder {
  samples_per_second: F64,
  mounting: Mounting,
  span: Span,
  next_number: Int = 0,
  phase: Phase = :unknown,

  // The latest orientations, each at its sample's number modulo the size.
  ring: [Orientation; ring_size] = [rotation.unrotated; ring_size],
}

pub fn Finder.new(samples_per_second: F64, mounting: Mounting, span: Span) -> Finder {
  Finder { samples_per_second, mounting, span }
}

// Takes the next sample that arrived, and returns the step that it ends.
pub fn Finder.add(edit self, sample: Sample) -> Step? {
  // The missing samples may have had markers.
  if sample.number != @next_number { @phase = :unknown }
  @next_number = sample.number + 1
  @ring[sample.number % ring_size] = sample.orientation

  first = sample.number - @span
  if edit @phase is :down(stance) and first >= stance.landing.number {
    degrees = sample.orientation.degrees_from(@ring[first % ring_size])
    if stance.flat is not some(best) or degrees < best.degrees {
      middle = first + @span / 2
      stance.flat = Flat { number: middle, orientation: @ring[middle % ring_size], degrees }
    }
  }

  match try sample.contact {
    :landing => {
      stride_start: SampleNumber? = if @phase is :swinging(landing) { landing } else { none }
      @phase = :down(Stance { landing: sample, stride_start })
      none
    }
    :takeoff => {
      :down(stance) = replace(edit @phase, :unknown) else return none
      @phase = :swinging(stance.landing.number)
      @measure(stance, sample)
    }
  }
}

fn Finder.measure(self, stance: Stance, takeoff: Sample) -> Step {
  landing = stance.landing.number
  Step {
    landing,
    takeoff: takeoff.number,
    contact_seconds: F64(takeoff.number - landing) / @samples_per_second,
    stride_seconds: stance.stride_start.map(start => F64(landing - start) / @samples_per_second),
    angles: @angles(stance, takeoff),
  }
}

fn Finder.angles(self, stance: Stance, takeoff: Sample) -> FootAngles? {
  if F64(takeoff.number - stance.landing.number) > max_contact_seconds * @samples_per_second {
    return none
  }

  flat = try stance.flat
  FootAngles {
    flat_sample: flat.number,
    flat_degrees: flat.degrees,
    at_landing: @mounting.tilt(stance.landing.orientation, flat.orientation),
    at_takeoff: @mounting.tilt(takeoff.orientation, flat.orientation),
  }
}
