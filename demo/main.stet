// Records a minute of racewalking, loses one packet on the way, and reads the landings from the
// rest.

import gyropack { Encoder, Packet, Settings }
import ./walk { Walk }

const samples = 60_000

// This is the shoe's side. A real one would pass each packet to its radio or its flash memory.
fn record() -> List<List<u8>> {
  var encoder = Encoder.new(Settings {
    degrees_per_second_per_count: walk.degrees_per_second_per_count,
    samples_per_second: walk.samples_per_second,
    limit_degrees: 0.5,
    contact_limit_degrees: 0.1,
  })

  var shoe = Walk.new(1), packets = List<List<u8>>()
  for _ in 0..samples {
    (reading, contact) = shoe.next()
    encoder.push(reading, contact, bytes => packets.push(bytes))
  }

  encoder.finish(bytes => packets.push(bytes))
  packets
}

// This is the coach's side. For each time on the ground, it prints how far the foot rolled over.
fn report(bytes: [u8]) {
  var landing: gyropack.Sample? = none, next_sample = 0
  for packet in Packet.salvage(bytes) {
    if packet.first_sample != next_sample {
      Console.print("samples {next_sample} to {packet.first_sample - 1} were lost")
      landing = none
    }

    for sample in packet.samples() {
      if sample.contact == :landing { landing = sample }
      if sample.contact == :takeoff and landing is some(start) {
        degrees = sample.orientation.degrees_from(start.orientation).to_fixed(1)
        Console.print("on the ground from {start.number} to {sample.number}, turning {degrees}°")
      }
    }

    next_sample = packet.first_sample + packet.sample_count
  }
}

fn main() {
  var packets = record()
  size = packets.sum(bytes => bytes.size)
  Console.print("{6 * samples} bytes of readings became {size}, in {packets.size} packets")

  _ = packets.remove(2)
  report(packets.first_items(4).join([]))
}
