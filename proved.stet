// This file is only here for its proofs, and the package's users can't import it. A claim about a
// function that takes a closure needs a call to be checked on, and these make those calls.

import ./gyropack { Contact, Encoder, Reading, Settings }

data LinkDown {}

// Stands in for a radio, which may fail.
fn send(bytes: [u8], is_up: Bool) {
  if not is_up or bytes.is_empty() { fail LinkDown {} }
}

pub fn encode(settings: Settings, inputs: [(Reading, Contact?, Bool)], is_up_at_end: Bool) {
  claim never allocates
  claim terminates

  var encoder = Encoder.new(settings)
  for (reading, contact, is_up) in inputs {
    encoder.push(reading, contact, bytes => send(bytes, is_up)) catch _ {}
  }

  encoder.finish(bytes => send(bytes, is_up_at_end))
}

pub fn decode(bytes: [u8]) {
  claim never panics
  claim never allocates
  claim terminates

  gyropack.decode(bytes, _ => {})
}
