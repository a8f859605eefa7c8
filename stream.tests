// Lets encoder.tests start from an orientation that it would take too long to reach.
pub fn set_decoded(edit stream: Stream, decoded: Orientation) { stream.decoded = decoded }
