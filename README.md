# gyropack
gyropack is a Stet package for coaching racewalkers. It records the gyroscope on an athlete's shoe in packets that are small enough to send by radio, and turns those packets into a report of each step: how long the foot was down, and its angles at landing and at takeoff.

A racewalk takes only a bit or two for each reading, yet the foot angle that the readings add up to doesn't drift from the original. At every sample, the decoded orientation is within an angle that you choose of the one from the original readings, and within a tighter one around ground contact. You mark each landing and takeoff yourself, since the package doesn't detect them, and the markers keep their exact sample numbers. Each packet decodes by itself, and neither recording nor decoding uses the heap.

## Record a shoe and get its steps
Add the package to your program with `stet add DIR scope/gyropack`, where DIR is this folder. Then push each of the shoe's readings to an `Encoder`, keep the packets that it sends, and give their bytes to `report_steps`.

```stet
import scope/gyropack { Contact, Encoder, Reading, ReportSettings, Settings }

// This is the shoe's side. A real one would pass each packet to its radio.
fn record_shoe() -> List<List<u8>> {
  var encoder = Encoder.new(Settings {
    degrees_per_second_per_count: 0.1,  // This is from the gyroscope's data sheet.
    samples_per_second: 1000.0,
    limit_degrees: 0.1,
    contact_limit_degrees: 0.02,
    packet_samples: 100,
  })

  // In each of three made-up strides, the heel lands, the foot lies flat, and the toe pushes off.
  pitch_rates: [i16; 6] = [-2000, 2000, 0, 6000, -3000, -3000]
  var packets = List<List<u8>>()
  for number in 0..1800 {
    contact: Contact? = match number % 600 {
      99 => :landing
      399 => :takeoff
      else => none
    }

    reading = Reading { x: 0, y: pitch_rates[number % 600 / 100], z: 0 }
    encoder.push(reading, contact, packet => packets.push(packet))
  }

  encoder.finish(packet => packets.push(packet))  // Without this, the end would be missing.
  packets
}

// This is the coach's side.
fn print_steps(bytes: [u8]) {
  options = ReportSettings { samples_per_second: 1000.0 }
  gyropack.report_steps(bytes, options, finding => match finding {
    :step(step) => {
      Console.print("down from sample {step.landing} to {step.takeoff}, for {step.contact_seconds} s")
      if step.angles is some(angles) {
        (landing, takeoff) = (angles.at_landing.pitch, angles.at_takeoff.pitch)
        Console.print("  pitched {landing.to_fixed(0)}°, and then {takeoff.to_fixed(0)}°")
      }
    }
    :gap(first, last) => Console.print("samples {first} to {last} are missing")
  })
}

fn main() {
  var packets = record_shoe()
  _ = packets.remove(8)  // Pretend that the radio lost this one, during the second step.
  print_steps(packets.join([]))
}
```
This prints:
```text
down from sample 99 to 399, for 0.3 s
  pitched 20°, and then -60°
samples 800 to 899 are missing
down from sample 1299 to 1599, for 0.3 s
  pitched 20°, and then -60°
```

Keep each shoe's packets apart, since a packet doesn't say which shoe it's from. `decode` fails at another shoe's because its foot angle doesn't follow on, but it can't catch two shoes that are at the same angle where their packets meet, as when both have stood still. `Packet.salvage` makes no such check at all.

## How sure it is
**It's proved that your samples and markers come back. That their angles are right in degrees is only tested.**

- **It's proved** that a recording's packets give back every sample once and in order, with its own marker, even if you flush or sends fail. It's also proved that no bytes can make decoding, salvaging or a report panic, and that a report gives just the steps and gaps in the packets that it accepts.
- **The angle limit is checked on every sample,** in the package's fixed-point numbers. The encoder tries each turn before it writes it, and would panic if it couldn't meet the limit.
- **It's only tested** that the encoder never has to panic in that way, that its fixed-point numbers stand for true degrees, and that a step's pitch and roll are right. The tests' movements are all made up.

[What's proved and what's tested](#whats-proved-and-whats-tested) has the full list, with the proofs' exceptions.

## Recording
| Call | What it does |
|-|-|
| `Encoder.new(settings)` | Starts a recording, or fails with the setting that's out of range. |
| `push(reading, contact, send)` | Records a sample. It calls `send` only when it needs room, with 256 samples waiting beyond a packet that's full or that failed to send. If `send` fails, make the same call again. |
| `flush(send)` | Sends every sample that's waiting, and lets the recording go on. See [Flushing](#flushing). |
| `finish(send)` | Ends the recording, and sends the rest. |

These are the fields of `Settings`. The contact limit holds from `samples_before_contact` samples before each marker to `samples_after_contact` after it.

| Setting | Range | Default |
|-|-|-|
| `degrees_per_second_per_count`, `samples_per_second` | A full-scale reading may turn 45° in one sample | |
| `limit_degrees` | 0.001 to 10 | |
| `contact_limit_degrees` | 0.001 to `limit_degrees` | |
| `samples_before_contact` | 0 to 255 | 20 |
| `samples_after_contact` | 0 or more | 40 |
| `packet_size` | 64 to 4,096 bytes, of which 30 are overhead | 244 |
| `packet_samples` | 1 to 65,535 | 4,096 |

## Reporting steps
`report_steps(bytes, settings, visit)` visits each step in one shoe's packets, and each gap. It measures a step against its own moment of lying flat, so the sensor's bias doesn't build up from step to step.

A `Step` is a landing whose next marker is a takeoff, with no sample missing between them.

| Field | What it is |
|-|-|
| `landing`, `takeoff` | The two samples' numbers. |
| `contact_seconds` | The time between them. |
| `stride_seconds` | The time since the previous step's landing. It's none if another marker or a gap came between the two steps. |
| `angles` | It has the fields below, and is none if the foot was down for less than a span, or for more than 2 seconds. |
| `flat_sample`, `flat_degrees` | Of the spans while the foot was down, take the one in which it turned least in all, adding up the angles from each decoded sample to the next. These are the sample halfway along it, and that sum. By the original readings, no two samples in that span are further apart than `flat_degrees + 2 * limit_degrees`. |
| `at_landing`, `at_takeoff` | Each has a `pitch` and a `roll`, in degrees from how the shoe lay at the flat sample. Pitch is from -180 to 180, and positive with the toe raised. Roll is positive with the left edge raised. |

Each roll is within `limit_degrees + contact_limit_degrees` of what the original readings give for the same samples. So is each pitch, with half as much again, if that roll is within ±45°.

These are the fields of `ReportSettings`.

| Setting | Range | Default |
|-|-|-|
| `samples_per_second` | Finite, and above 0 | |
| `forward`, `up` | The shoe's directions along the sensor's axes. Each is three finite numbers, of any length but zero, and they're at least 10° from parallel or opposite. Forward is squared to up, and left completes the right-handed set. | x and z |
| `span` | 2 to 250 samples | 40 ms, to the nearest sample with halves going up, but at least 2 and at most 250 |

Anything else fails before the report starts, with a `BadReportSetting` that says which is wrong.

**A foot that turns by less than about twice `limit_degrees` within a span can look still,** since the decoded orientation needn't move until it reaches the limit. The flat sample can then be in the wrong place, however small `flat_degrees` is, and a flush or a packet's size can move it. With limits of 2° and 0.5° and a span of 10 ms, one flush took a takeoff from -58° to -68°. A tighter limit or a longer span guards against that.

The report passes over damage and resent packets, as `Packet.salvage` does. Where the numbers skip forward it gives a `:gap`, and carries on. There's no gap before the first good packet or after the last. It fails as `decode` does at a packet whose numbers go back (`:out_of_sequence`), or follow on while its angle doesn't (`:angle_jump`), and by then you have every step that ended before that packet. **It can't tell another shoe's packet just after a gap,** since there's no angle for that packet to follow on from.

**A report says nothing of damage at either end of its bytes,** so a damaged first or last packet just leaves its steps out. `decode` shows that damage, since it fails there with `:damaged`.

**A late packet stops a report,** as `:out_of_sequence`. If your link can change the packets' order, sort them by `first_sample` first.

## Flushing
The encoder holds back its newest 256 samples and the packet that it's filling, so a takeoff can wait for seconds. `flush` sends them now, and you can call it at any time.

```stet
import scope/gyropack { Encoder, Reading, ReportSettings, Settings }

fn main() {
  var encoder = Encoder.new(Settings {
    degrees_per_second_per_count: 0.1,
    samples_per_second: 1000.0,
    limit_degrees: 0.5,
    contact_limit_degrees: 0.1,
  })

  pitch_rates: [i16; 6] = [-2000, 2000, 0, 6000, -3000, -3000]
  var unreported = List<u8>()
  for number in 0..1800 {
    contact: gyropack.Contact? = match number % 600 {
      99 => :landing
      399 => :takeoff
      else => none
    }

    reading = Reading { x: 0, y: pitch_rates[number % 600 / 100], z: 0 }
    encoder.push(reading, contact, packet => unreported.extend(packet))
    if contact != :takeoff { continue }

    // The packets since the last takeoff have all of this step, though not its stride time.
    encoder.flush(packet => unreported.extend(packet))
    gyropack.report_steps(unreported, ReportSettings { samples_per_second: 1000.0 }, finding => {
      if finding is :step(step) and step.angles is some(angles) {
        Console.print("at sample {number}: took off at {angles.at_takeoff.pitch.to_fixed(0)}°")
      }
    })

    unreported.clear()
  }

  encoder.finish(packet => unreported.extend(packet))
}
```
This prints:
```text
at sample 399: took off at -60°
at sample 999: took off at -60°
at sample 1599: took off at -60°
```

- A flush sends ordinary packets, and ends only its last one early. If no sample is waiting, it sends nothing.
- The next sample has the next number, and starts a new packet whose angle follows on.
- If `send` fails, you get its failure, and no sample is lost. You may then flush again, push or finish, and whichever sends next starts with the same bytes.
- After a failed flush, pushes succeed and send nothing, until 256 samples are waiting beyond the packet that failed. To send it sooner, flush again.
- Once you've called `finish`, a flush does just what finishing again would.
- The contact limit holds before a marker even if you flushed just before it. For that, every flush codes its last `samples_before_contact` samples to the contact limit.

On the made-up racewalk, at limits of 0.5° and 0.1°, a flush after every takeoff takes **1.55 bits a sample**, where no flush takes 1.31.

## Decoding and salvaging
If you want the orientation at every sample, and not just the steps, use `decode`.

```stet
import scope/gyropack { Encoder, Reading, Settings }

fn main() {
  var encoder = Encoder.new(Settings {
    degrees_per_second_per_count: 2000.0 / 32768.0,
    samples_per_second: 1000.0,
    limit_degrees: 0.5,
    contact_limit_degrees: 0.1,
  })

  // The foot pitches at 100 degrees a second, and lands at sample 299.
  var recording = List<u8>()
  for number in 0..1000 {
    contact: gyropack.Contact? = if number == 299 { :landing } else { none }
    encoder.push(Reading { x: 0, y: 1638, z: 0 }, contact, packet => recording.extend(packet))
  }

  encoder.finish(packet => recording.extend(packet))  // Without this, the end would be missing.

  gyropack.decode(recording, sample => {
    if sample.contact == :landing {
      [w, _, y, _] = sample.orientation.quaternion()
      pitch = (2.0 * y.atan2(w)).to_degrees()
      Console.print("landed at sample {sample.number}, pitched {pitch.to_fixed(0)}°")
    }
  })
}
```
This prints `landed at sample 299, pitched 30°`. demo/main.stet records a longer walk, and carries on past a lost packet.

| Call | What it does |
|-|-|
| `decode(bytes, visit)` | Visits the samples of a run of packets, and passes over a packet that's the same as the one just before. It fails at any other that's `:damaged`, is `:out_of_sequence`, or has an `:angle_jump` of more than 0.0001° from the sample before, and visits none of that packet's samples. It can't tell if the first or last packets are missing. |
| `Packet.salvage(bytes)` | Gives the good packets to a `for`, and passes over any damage, and over a packet that was sent twice in a row. Wherever `decode` succeeds, they have just the same samples. A loss shows only as a gap in the samples' numbers. |
| `Packet.read(bytes)` | Checks the first packet, which has a `size` and `samples()` to loop over. |
| `Packet.find(bytes)` | Returns where the first good packet starts. |

A `Sample` has its `number`, its `contact`, its `turn` and the `orientation` so far. `turn.degrees()` is that sample's rotation about the sensor's axes, if you'd rather add them up yourself. The promise is about angles and not rates: a turn is held steady for many samples and then jumps, so don't read peak speeds from it.

**Where there's damage, the bytes can't always settle which packets were sent.** Markers or readings can be chosen to spell a good packet inside another, or across two. `Packet.salvage` and `report_steps` pass over it wherever `decode` succeeds. But next to damage or a loss, they may take the false packet as good, and miss a real one that it covers. That's far less likely to happen by chance than damage is to fool the checksum. A good packet still comes back when the one before it has lost its last byte, unless a false one hides it in that way.

## How it works
The encoder adds up both the original readings and its own output, as fixed-point quaternions. It repeats the last turn, which takes no bits, until that would break the limit. Then it looks up to 256 samples ahead, and sends the coarsest change that brings the two orientations together and keeps them so. If a coarse change misses, it uses a finer and longer one. steering.stet has the search, and format.stet has the packet's layout.

These are from bench/main.stet, on one core of a shared Xeon. The walk is four hours at 1,000 samples a second, and it's made up, so a real shoe's figures will differ. A raw sample is 48 bits, and these include the headers.

| Input | Limit | At contact | Bits a sample | Encoding | Decoding |
|-|-|-|-|-|-|
| Racewalking | 2° | 0.5° | 0.72 | 100 ns | 30 ns |
| Racewalking | 0.5° | 0.1° | 1.31 | 110 ns | 35 ns |
| Racewalking | 0.1° | 0.02° | 2.77 | 140 ns | 40 ns |
| Racewalking | 0.001° | 0.001° | 21.8 | 330 ns | 150 ns |
| Random readings | 0.001° | 0.001° | 68.5 | 410 ns | 200 ns |

## What's proved and what's tested
The main claims are in proved.stet, and proofs/ has their lemmas. These limits apply to the proofs throughout:
- They measure angles in the package's fixed-point numbers. That those stand for true degrees is only tested.
- They don't cover what your own closures do, and they assume that a `send` which fails delivers nothing. One that fails after its bytes have gone out is only tested.
- `decode` and `report_steps` each pass your arguments to an inner function, whose answers are proved. That they pass them on correctly is only tested.

### The limit
**This is proved,** for any settings, readings and markers, with flushes at any time and sends that fail:
- Each decoded orientation is within the limit of the encoder's own sum of the readings, give or take about 10^-7 degrees. Around a marker it's within the contact limit, even if you flushed just before the marker. Each `push` adds its reading to that sum, but that a flush leaves the sum alone is only tested.
- `push`, `flush` and `finish` can't overflow. They panic only in the two checks below, or if you push after `finish` or past 2^40 samples.

**This is checked on every call.** The proof of the limit rests on the encoder trying each turn before it writes it. It would panic, and not write the sample, if a movement were too large for its search, or if even the longest code missed the limit.

**This is only tested:**
- That those two panics never happen, so no movement is too violent to record. It's tried on generated movements, on full-scale shaking and at the end of the longest recording.
- That the fixed-point limits and sum stand for the true angles, so that the limits hold in degrees. Decoded samples are compared with floating point, on those movements, a four-hour race and turns of five million samples in one direction.
- That rounding in the sum of the readings stays below what the encoder allows for it. It's measured in 128-bit arithmetic over short runs, since no test can run for years.
- That the sum of the decoded turns is within the limits too, and that `degrees_from`, `quaternion` and `degrees` are right.

### Packets and sends
**This is proved,** for the same recordings:
- Once `flush` or `finish` succeeds, the packets so far give back every sample that was pushed, once and in order, with its own number and marker. A `push` that fails records nothing. None of the three fails unless `send` does.
- If all of those packets arrive whole and in order, `decode` succeeds and gives each of those samples once, however often each packet arrives in a row.
- Every packet that's sent is accepted by `Packet.read`, by itself, and keeps to `packet_size` and `packet_samples`.
- A packet gives back exactly the turns that were put in it, whatever bytes follow it.
- A `push` succeeds, and sends nothing, while fewer than 256 samples are waiting to be put in a packet.
- Recording never allocates, and each call ends.

**This is only tested:**
- That `Encoder.new` refuses just the settings that are out of range, and never panics.
- That a packet which is sent again has the same bytes, whichever call sends it.
- That a push sends only when 256 samples are waiting beyond the packet that it sends.
- That a flush ends only its last packet early, that it sends nothing if no sample is waiting, and that after `finish` it sends just what `finish` would.
- That the encoder's bytes don't change by accident. Six recordings are compared with stored checksums.

### Reading packets
**This is proved,** for any bytes:
- No bytes can make `Packet.read`, `Packet.find`, `Packet.salvage`, a packet's `samples()` or `decode` panic. `Packet.read` accepts a packet only if its checksum is right.
- `decode` visits the samples of each packet in turn, apart from a repeat of the one just before. It fails at the first packet that's damaged, or whose numbers or angle don't follow on, and visits nothing from there on. If there's no such packet, it succeeds.
- Wherever `decode` succeeds, `Packet.salvage` gives just the same samples, and a report with good settings has no gap and no failure.
- `Packet.salvage` gives only packets that `Packet.read` would accept, and never the same one twice in a row. Apart from a repeat, it leaves one out only if it starts inside a packet that was given, and either ends inside it too, or runs on into a good packet that starts just where that one ends.
- `Packet.find` returns the first place where `Packet.read` would succeed, and none only if there isn't one.
- Decoding never allocates, and always ends.

**This is only tested:**
- That a packet which is cut short or has a flipped bit is refused, unless the bytes after it happen to be just the ones that it lost. Random damage gets past a CRC-32 about once in four billion times.
- That `decode`'s fixed-point limit stands for 0.0001°, that only the same bytes count as a repeat, and that a failure has the right case and offset.
- That `Packet.salvage` keeps the packets' order.
- That `Packet.salvage` and `report_steps` pass over a false packet inside a whole one, whatever damage is around it. Where `decode` fails, the proofs don't show that those two see only packets that were sent.

### Step reports
**This is proved** of `report_steps`, for any bytes and settings:
- It goes through the packets that `Packet.salvage` gives, and fails at the first whose numbers go back, or follow on while its angle doesn't. No other packet makes it fail.
- From the packets before that, it gives every step whose samples all arrived and every gap, once and in order, and nothing else.
- Each step has the right sample numbers, contact time and stride time, and nothing is measured across a gap.
- A step has angles if it lasts from a span to 2 seconds, and not otherwise. They come from the decoded orientations at its two markers and its flat sample, by a formula that's only tested.
- The flat sample is halfway along the span whose angles, from each decoded orientation to the next, have the least sum in floating point, and the flat angle is that sum. That doesn't prove that the foot was still or flat.
- It never panics or allocates, and always ends.

**This is only tested:**
- That a report's pitch and roll are right for the shoe's directions, and within your limits of what the original readings give. They're compared with floating point, on generated movements and mountings and a four-hour race.
- That by the original readings, no two samples in the chosen span are further apart than the flat angle plus twice the limit.
- That the span is 40 ms if you give none.
- That a report refuses just the settings that are out of range, and that its failures have the right case and offset.

### What `stet add` reports
`stet add` reports some panics and guards, since it counts them without using the claims. The claims above rule out all but the encoder's two checks, the two misuses of `push`, and the conversions in `Encoder.new`.
