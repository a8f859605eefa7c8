# gyropack
Codes a shoe gyroscope's readings in a bit or two each, without letting the foot angle that they add up to drift. At every sample, the decoded orientation is within an angle that you choose of the one from the original readings, and within a tighter one around ground contact. Contact markers keep their exact sample numbers. Each packet decodes by itself, and neither side uses the heap.

Add it to a program with `stet add DIR scope/gyropack`, where DIR is this folder.

```stet
import scope/gyropack { Encoder, Reading, Settings }

fn main() {
  var encoder = Encoder.new(Settings {
    degrees_per_second_per_count: 2000.0 / 32768.0,
    samples_per_second: 1000.0,
    limit_degrees: 0.5,
    contact_limit_degrees: 0.1,
  })

  // The foot pitches at 100 degrees a second, and lands at sample 299.
  var recording = List<u8>()
  for number in 0..1000 {
    contact: gyropack.Contact? = if number == 299 { :landing } else { none }
    encoder.push(Reading { x: 0, y: 1638, z: 0 }, contact, packet => recording.extend(packet))
  }

  encoder.finish(packet => recording.extend(packet))  // Without this, the end would be missing.

  gyropack.decode(recording, sample => {
    if sample.contact == :landing {
      [w, _, y, _] = sample.orientation.quaternion()
      pitch = (2.0 * y.atan2(w)).to_degrees()
      Console.print("landed at sample {sample.number}, pitched {pitch.to_fixed(0)}°")
    }
  })
}
```
This prints `landed at sample 299, pitched 30°`. demo/main.stet records a longer walk, and carries on past a lost packet.

| Call | What it does |
|-|-|
| `Encoder.new(settings)` | Starts a recording, or fails with the setting that's out of range. |
| `push(reading, contact, send)` | Records a sample, and calls `send` if a packet is full. If `send` fails, make the same call again. |
| `finish(send)` | Ends the recording, and sends the rest. |
| `decode(bytes, visit)` | Visits the samples of a run of packets. It fails at one that's damaged or out of sequence. |
| `Packet.read(bytes)` | Checks the first packet. Loop over its `samples()`, and go on by its `size`. |
| `Packet.find(bytes)` | Returns where the next good packet starts. |

A `Sample` has its `number`, its `contact`, its `turn` and the `orientation` so far. `turn.degrees()` is that sample's rotation about the sensor's axes, if you'd rather add them up yourself. The promise is about angles and not rates: a turn is held steady for many samples and then jumps, so don't read peak speeds from it.

| Setting | Range | Default |
|-|-|-|
| `degrees_per_second_per_count`, `samples_per_second` | A full-scale reading may turn 45° in one sample | |
| `limit_degrees` | 0.001 to 10 | |
| `contact_limit_degrees` | 0.001 to `limit_degrees` | |
| `samples_before_contact` | 0 to 255 | 20 |
| `samples_after_contact` | 0 or more | 40 |
| `packet_size` | 64 to 4,096 bytes, of which 30 are overhead | 244 |
| `packet_samples` | 1 to 65,535 | 4,096 |

## How it works
The encoder adds up both the original readings and its own output, as fixed-point quaternions. It repeats the last turn, which takes no bits, until that would break the limit. Then it looks up to 256 samples ahead, and sends the coarsest change that brings the two orientations together and keeps them so. If a coarse change misses, it uses a finer and longer one. steering.stet has the search, and format.stet the packet's layout.

These are from bench/main.stet, on one core of a shared Xeon. The walk is four hours at 1,000 samples a second, and it's made up, so a real shoe's figures will differ. A raw sample is 48 bits, and these include the headers.

| Input | Limit | At contact | Bits a sample | Encoding | Decoding |
|-|-|-|-|-|-|
| Racewalking | 2° | 0.5° | 0.72 | 100 ns | 30 ns |
| Racewalking | 0.5° | 0.1° | 1.31 | 110 ns | 35 ns |
| Racewalking | 0.1° | 0.02° | 2.77 | 140 ns | 40 ns |
| Racewalking | 0.001° | 0.001° | 21.8 | 330 ns | 150 ns |
| Random readings | 0.001° | 0.001° | 68.5 | 410 ns | 200 ns |

## How sure it is
**Checked on every call.** The encoder tests the sum of its own turns against each sample's limit, and it's proved that coding a sample succeeds only if that test passed. If even the longest code missed, the encoder would panic and not write it. That it never has to, and that the fixed-point test measures the true angle, are only tested.

**Proved.**
- No bytes can make `Packet.read` or `Packet.find` panic or loop forever, and `Packet.read` accepts a packet only if its checksum is right.
- Encoding and decoding never allocate, and always end, apart from what your own closures do.
- When a marker is pushed, it's queued with its own sample, and that sample and the queued ones in the window before it get the contact limit.

**Only tested,** against plain floating-point rotations, on generated movements and settings, on full-scale shaking and on a four-hour race:
- The samples that come out of the packets are within their limits, including the window after a marker. So is the sum of their turns.
- Every sample and marker comes back once, at its own number, even if `send` fails and is tried again.
- Packets keep to their size, decode by themselves, and are refused if they're cut short or have a flipped bit.
- Decoding a packet that was accepted doesn't panic.
