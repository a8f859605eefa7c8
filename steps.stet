// Picks the steps out of one shoe's samples as they go by, and measures each.

import ./format { Sample, SampleNumber }

// A landing whose next marker is a takeoff, with no sample missing between them.
pub data Step {
  landing: SampleNumber,
  takeoff: SampleNumber,
  contact_seconds: F64,

  // The time since the previous step's landing. It's none if another marker or a gap came between
  // the two steps.
  stride_seconds: F64?,
}

// A foot that has landed. `stride_start` is the landing of the step that led straight to this one.
type Stance { landing: SampleNumber, stride_start: SampleNumber? }

// The foot is :swinging from a step's takeoff, which had this landing, until the next marker.
type Phase = unknown | down(Stance) | swinging(landing: SampleNumber)

pub type Finder { samples_per_second: F64, next_number: Int = 0, phase: Phase = :unknown }

pub fn Finder.new(samples_per_second: F64) -> Finder { Finder { samples_per_second } }

// Takes the next sample that arrived, and returns the step that it ends.
pub fn Finder.add(edit self, sample: Sample) -> Step? {
  // The missing samples may have had markers.
  if sample.number != @next_number { @phase = :unknown }
  @next_number = sample.number + 1

  match try sample.contact {
    :landing => {
      stride_start: SampleNumber? = if @phase is :swinging(landing) { landing } else { none }
      @phase = :down(Stance { landing: sample.number, stride_start })
      none
    }
    :takeoff => {
      :down(stance) = replace(edit @phase, :unknown) else return none
      @phase = :swinging(stance.landing)
      @measure(stance, sample)
    }
  }
}

fn Finder.measure(self, stance: Stance, takeoff: Sample) -> Step {
  Step {
    landing: stance.landing,
    takeoff: takeoff.number,
    contact_seconds: F64(takeoff.number - stance.landing) / @samples_per_second,
    stride_seconds: stance.stride_start.map(start => {
      F64(stance.landing - start) / @samples_per_second
    }),
  }
}
