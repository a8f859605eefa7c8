// Settings to record with, and recordings whose sends all succeed.

import ../format
import ../gyropack { Encoder, Settings }
import ./movements { Input, marked, steady }

// A sensor whose range is 2,000° a second.
pub const common_sensor = Settings {
  degrees_per_second_per_count: 2000.0 / 32768.0,
  samples_per_second: 1000.0,
  limit_degrees: 0.5,
  contact_limit_degrees: 0.05,
}

pub const common_by_hundreds = Settings {
  ..common_sensor,
  contact_limit_degrees: 0.1,
  packet_samples: 100,
}

// A count is a tenth of a degree a second, which gives a stride round angles.
pub const in_tenths = Settings {
  ..common_sensor,
  degrees_per_second_per_count: 0.1,
  contact_limit_degrees: 0.1,
}

pub const in_tenths_by_hundreds = Settings { ..in_tenths, packet_samples: 100 }

pub table Rate | hertz: F64 {
  slowest      | 44.45
  low          | 104.0
  common       | 1000.0
  high         | 32_000.0
}

pub table Limit | degrees: F64 {
  finest        | 0.001
  fine          | 0.05
  common        | 0.5
  widest        | 10.0
}

// Good settings, which a test can have generated.
pub data Choices {
  rate: Rate,
  limit: Limit,
  contact_limit: Limit = :finest,
  before: u8 = 20,
  after: u8 = 40,
  packet_size: format.PacketSize,
  packet_samples: Int where 1 <= it <= 65_535,
}

pub fn Choices.settings(self) -> Settings {
  Settings {
    ..common_sensor,
    samples_per_second: @rate.hertz,
    limit_degrees: @limit.degrees,
    contact_limit_degrees: min(@contact_limit.degrees, @limit.degrees),
    samples_before_contact: @before,
    samples_after_contact: @after,
    packet_size: @packet_size,
    packet_samples: @packet_samples,
  }
}

// Returns the packets of a recording that's never flushed.
pub fn encode(settings: Settings, inputs: [Input]) -> List<List<u8>> {
  var coder = Encoder.new(settings), packets = List<List<u8>>()
  for (reading, contact) in inputs { coder.push(reading, contact, bytes => packets.push(bytes)) }
  coder.finish(bytes => packets.push(bytes))
  packets
}

// For 300 inputs.
pub fn three_packets(inputs: [Input]) -> [List<u8>; 3] {
  [a, b, c] = encode(common_by_hundreds, inputs)[..] else panic("there should be three packets")
  [a, b, c]
}

// These two have the same sample numbers, and turn about different axes.
pub fn left_shoe() -> [List<u8>; 3] { three_packets(marked(steady(300, 0, 1638, 0), [150], [250])) }

pub fn right_shoe() -> [List<u8>; 3] { three_packets(steady(300, 1638, 0, 0)) }
