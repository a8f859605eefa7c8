// The one fake for a link whose sends can fail.

import ../gyropack { Encoder, Settings }
import ./movements { Input }

// What becomes of one try at sending a packet. An :unacknowledged one arrives, but its send fails.
pub type Fate = delivered | lost | unacknowledged

pub data LinkDown {}

pub data Link {
  // Each try takes the first of these. Once they've run out, every packet is delivered.
  fates: List<Fate> = [],

  // The packets that it was given, those that arrived, and those whose send succeeded.
  tried: List<List<u8>> = [],
  arrived: List<List<u8>> = [],
  delivered: List<List<u8>> = [],

  has_just_failed: Bool = false,
}

// It also checks that the try after one that failed has the same bytes.
pub fn Link.send(edit self, bytes: [u8]) {
  if @has_just_failed { expect bytes == @tried[@tried.size - 1] }

  fate = if @fates.is_empty() { Fate.delivered } else { @fates.remove(0) }
  @has_just_failed = fate != :delivered
  @tried.push(bytes)
  if fate != :lost { @arrived.push(bytes) }
  if fate != :delivered { fail LinkDown {} }
  @delivered.push(bytes)
}

// Makes a whole recording, and repeats each call until it succeeds. Returns the finished encoder.
pub fn Link.record(edit self, settings: Settings, inputs: [Input]) -> Encoder {
  var coder = Encoder.new(settings)
  for (reading, contact) in inputs {
    loop {
      coder.push(reading, contact, bytes => @send(bytes)) catch _ { continue }
      break
    }
  }

  loop {
    coder.finish(bytes => @send(bytes)) catch _ { continue }
    return coder
  }
}
