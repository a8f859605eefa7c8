// Damage to packets on their way, which a test can have generated.

import ../format
import ../gyropack { Settings }
import ./movements { shaking }
import ./recordings { common_sensor, encode }

// What arrives from one try at sending a packet.
pub type Arrival = whole | without_end(u8) | without_start(u8) | flipped(u8) | junk(u8)

pub fn Arrival.of(self, bytes: [u8]) -> List<u8> {
  match self {
    :whole => bytes
    :without_end(count) => bytes.first_items(max(bytes.size - 1 - count, 0))
    :without_start(count) => bytes.last_items(max(bytes.size - 1 - count, 0))
    :flipped(place) => {
      var damaged = copy bytes
      damaged[Int(place) % bytes.size] ^= u8(1) << (place % 8)
      damaged
    }
    :junk(byte) => [byte]
  }
}

// A packet with no tries is lost.
pub type Tries = List<Arrival> where it.size <= 3

// Four packets in a row. The second ends with the byte that starts every packet.
pub const lookalikes = find_lookalikes()

fn find_lookalikes() -> List<List<u8>> {
  packets = encode(Settings { ..common_sensor, packet_samples: 2 }, shaking(3000))
  at = packets[1..].find_where(bytes => bytes.last() == format.version) else panic("none ends so")
  packets[at..at + 4]
}

// The bytes that arrive from these tries at each of the lookalikes.
pub fn received_after(tries: [Tries; 4]) -> List<u8> {
  var received = List<u8>()
  for at, bytes in lookalikes {
    for arrival in tries[at] { received.extend(arrival.of(bytes)) }
  }

  received
}
