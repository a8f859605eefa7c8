// Tests `Encoder.flush`, and the calls that come before and after one.

import random
import ./demo/walk { Walk }
import ./gyropack { Encoder, Packet, Reading, Settings }
import ./helpers/limits { errors_of, expect_to_hold, tight_samples }
import ./helpers/link { Fate, Link, LinkDown }
import ./helpers/movements { Input, Stretch, inputs_of, marked, shaking, steady, strides, unmarked }
import ./helpers/readers { decode_all, findings_in, outline, runs_of }
import ./helpers/recordings { Choices, common_sensor, encode, in_tenths, in_tenths_by_hundreds }

// An encoder, and the link that it sends over.
type Shoe { coder: Encoder, link: Link = Link {} }

fn Shoe.new(settings: Settings) -> Shoe { Shoe { coder: Encoder.new(settings) } }

// Each of these three returns the first and last sample of each packet that it sent.
fn Shoe.push(edit self, inputs: [Input]) -> List<(Int, Int)> {
  before = @link.delivered.size
  for (reading, contact) in inputs { @coder.push(reading, contact, bytes => @link.send(bytes)) }
  runs_of(@link.delivered[before..])
}

fn Shoe.flush(edit self) -> List<(Int, Int)> {
  before = @link.delivered.size
  @coder.flush(bytes => @link.send(bytes))
  runs_of(@link.delivered[before..])
}

fn Shoe.finish(edit self) -> List<(Int, Int)> {
  before = @link.delivered.size
  @coder.finish(bytes => @link.send(bytes))
  runs_of(@link.delivered[before..])
}

// These two are for while the link is down. Each fails, and returns the one packet that it tried.
fn Shoe.fail_to_flush(edit self) -> List<u8> {
  before = @link.tried.size
  @link.fates = [:lost]
  expect @flush() fails LinkDown {}
  expect @link.tried.size == before + 1
  @link.tried[before]
}

fn Shoe.fail_to_push(edit self, input: Input) -> List<u8> {
  before = @link.tried.size
  @link.fates = [:lost]
  expect @push([input]) fails LinkDown {}
  expect @link.tried.size == before + 1
  @link.tried[before]
}

fn Shoe.expect_to_have_sent(self, settings: Settings, inputs: [Input]) {
  expect_to_hold(@link.delivered, settings, inputs)
  expect decode_all(@link.arrived.join([])).size == inputs.size
}

// ## What a flush sends

test "a flush at a takeoff lets that step be reported at once" {
  var shoe = Shoe.new(in_tenths)
  expect shoe.push(strides(3)[..400]) == []
  expect shoe.flush() == [(0, 399)]
  shoe.expect_to_have_sent(in_tenths, strides(3)[..400])

  [:step(step)] = findings_in(shoe.link.delivered)[..] else panic("there should be one step")
  expect (step.landing, step.takeoff) == (99, 399)
  expect step.angles is some(angles)
    and angles.at_landing.pitch.is_near(20.0, 1.0)
    and angles.at_takeoff.pitch.is_near(-60.0, 1.0)
}

test "a recording carries on after each flush" {
  var shoe = Shoe.new(in_tenths)
  for input in strides(3) {
    _ = shoe.push([input])
    if input.1 == :takeoff { _ = shoe.flush() }
  }

  _ = shoe.finish()
  expect runs_of(shoe.link.delivered) == [(0, 399), (400, 999), (1000, 1599), (1600, 1799)]
  shoe.expect_to_have_sent(in_tenths, strides(3))
  expect outline(findings_in(shoe.link.delivered)) == [
    "99 to 399, contact 0.3",
    "699 to 999, contact 0.3, stride 0.6",
    "1299 to 1599, contact 0.3, stride 0.6",
  ]
  expect outline(findings_in(shoe.link.delivered[..1] + shoe.link.delivered[2..]))
    == ["99 to 399, contact 0.3", "gap 400 to 999", "1299 to 1599, contact 0.3"]
}

test "a flush before the first sample changes nothing" {
  settings = each(in_tenths, in_tenths_by_hundreds)
  var shoe = Shoe.new(settings)
  expect shoe.flush() == []
  _ = shoe.push(strides(3))
  _ = shoe.finish()
  expect shoe.link.delivered == encode(settings, strides(3))
}

test "after a flush, there's nothing left to flush or to finish" {
  var shoe = Shoe.new(in_tenths)
  _ = shoe.push(strides(3)[..400])
  expect shoe.flush() == [(0, 399)]
  expect shoe.flush() == []
  expect shoe.finish() == []
  expect shoe.flush() == []
}

test "a flush ends only its last packet early" {
  var shoe = Shoe.new(in_tenths_by_hundreds)
  expect shoe.push(strides(3)[..250]) == []
  expect shoe.flush() == [(0, 99), (100, 199), (200, 249)]
  expect shoe.push(strides(3)[250..400]) == []
  expect shoe.finish() == [(250, 349), (350, 399)]
  shoe.expect_to_have_sent(in_tenths_by_hundreds, strides(3)[..400])
}

test "every sample can be flushed by itself" {
  inputs = steady(300, 1000, -2000, 3000)
  var shoe = Shoe.new(in_tenths)
  for number, input in inputs {
    expect shoe.push([input]) == []
    expect shoe.flush() == [(number, number)]
  }

  shoe.expect_to_have_sent(in_tenths, inputs)
}

// ## The contact limit

// In violent shaking, a sample that has the loose limit is nearly always far outside the tight one.
test "a flush gives the contact limit to just the samples that a later marker could reach" {
  before = each(0, 1, 20, 255)
  settings = Settings {
    ..common_sensor,
    contact_limit_degrees: 0.001,
    samples_before_contact: before,
  }

  inputs = marked(unmarked(shaking(401)), [400], [])

  var shoe = Shoe.new(settings)
  _ = shoe.push(inputs[..400])
  _ = shoe.flush()
  _ = shoe.push(inputs[400..])
  _ = shoe.finish()
  shoe.expect_to_have_sent(settings, inputs)
  expect tight_samples(shoe.link.delivered, settings, inputs)
    == List.filled_by(before + 1, i => 400 - before + i)
}

test "the samples keep that limit even if the flush fails" {
  settings = Settings { ..in_tenths_by_hundreds, contact_limit_degrees: 0.001 }
  inputs = unmarked(strides(1))
  var shoe = Shoe.new(settings)
  _ = shoe.push(inputs[..450])
  expect runs_of([shoe.fail_to_flush()]) == [(100, 199)]
  _ = shoe.push(inputs[450..])
  _ = shoe.finish()
  shoe.expect_to_have_sent(settings, inputs)

  expect errors_of(shoe.link.delivered, settings, inputs)[430..450].all(error => error <= 0.001)
  expect errors_of(encode(settings, inputs), settings, inputs)[430..450].all(error => error > 0.1)
}

// ## Sends that fail

test "a flush carries on with the packet that a flush or a finish couldn't send" {
  var shoe = Shoe.new(in_tenths_by_hundreds)
  _ = shoe.push(strides(3)[..250])
  shoe.link.fates = [:delivered, :lost]
  if each(true, false) {
    expect shoe.flush() fails LinkDown {}
  } else {
    expect shoe.finish() fails LinkDown {}
  }

  expect runs_of(shoe.link.tried) == [(0, 99), (100, 199)]
  expect shoe.flush() == [(100, 199), (200, 249)]
  expect shoe.link.delivered[1] == shoe.link.tried[1]
  shoe.expect_to_have_sent(in_tenths_by_hundreds, strides(3)[..250])
}

// A flush's tighter limits change the steering, so a sample that didn't fit might fit now.
test "a flush starts with the packet that a push couldn't send, and adds nothing to it" {
  settings = Settings { ..common_sensor, samples_before_contact: 255, packet_size: 64 }
  var foot = Walk.new(1), coder = Encoder.new(settings)
  for _ in 0..30_000 {
    (reading, _) = foot.next()
    var link = Link { fates: [:lost, :lost] }
    coder.push(reading, none, bytes => link.send(bytes)) catch _ {
      var spare = copy coder
      expect spare.flush(bytes => link.send(bytes)) fails LinkDown {}
      expect link.tried[1] == link.tried[0]
      coder.push(reading, none, _ => {})
    }
  }
}

test "a flush after a finish that failed gives the bytes that finishing again would" {
  inputs = shaking(200)
  var shoe = Shoe.new(common_sensor)
  _ = shoe.push(inputs)
  shoe.link.fates = [:lost]
  expect shoe.finish() fails LinkDown {}
  _ = shoe.flush()
  expect shoe.link.delivered == encode(common_sensor, inputs) and shoe.coder.is_finished
}

// If the packet grew, a reader who had got it after all would fail at the longer one.
test "a push adds nothing to the packet that a flush couldn't send" {
  var shoe = Shoe.new(in_tenths)
  _ = shoe.push(strides(3)[..400])
  failed = shoe.fail_to_flush()
  expect shoe.push(strides(3)[400..401]) == []
  expect shoe.finish() == [(0, 399), (400, 400)]
  expect shoe.link.delivered[0] == failed
  shoe.expect_to_have_sent(in_tenths, strides(3)[..401])
}

test "a flush sends the packet that failed, and then the samples that were pushed since" {
  var shoe = Shoe.new(in_tenths)
  expect shoe.push(strides(3)[..400]) == []
  failed = shoe.fail_to_flush()
  expect shoe.push(strides(3)[400..450]) == []
  expect shoe.flush() == [(0, 399), (400, 449)]
  expect shoe.link.delivered[0] == failed
  shoe.expect_to_have_sent(in_tenths, strides(3)[..450])
}

test "after a failed flush, pushes send nothing until 256 samples are waiting" {
  inputs = strides(3)[..1200]
  var shoe = Shoe.new(in_tenths)
  expect shoe.push(inputs[..400]) == []
  failed = shoe.fail_to_flush()
  expect runs_of([failed]) == [(0, 399)]

  expect shoe.push(inputs[400..656]) == []
  expect shoe.fail_to_push(inputs[656]) == failed
  expect shoe.push(inputs[656..657]) == [(0, 399)]
  expect shoe.link.delivered == [failed]

  _ = shoe.push(inputs[657..])
  _ = shoe.finish()
  shoe.expect_to_have_sent(in_tenths, inputs)
}

test "the samples that a failed flush didn't reach count among the 256" {
  var shoe = Shoe.new(in_tenths_by_hundreds)
  expect shoe.push(strides(3)[..400]) == [(0, 99)]
  failed = shoe.fail_to_flush()
  expect runs_of([failed]) == [(100, 199)]
  expect shoe.push(strides(3)[400..456]) == []
  expect shoe.fail_to_push(strides(3)[456]) == failed
}

// ## All of those at once

// A stretch is shaken, so that packets also fill up by their size, and it stops if a push fails.
type Action = push(Stretch, shake: u8) | flush

type Actions = List<Action> where it.size <= 16

test "whenever it's flushed, and whatever sends fail, a recording keeps every promise" (
  choices: Choices,
  actions: Actions,
  fates: List<Fate>,
) {
  settings = choices.settings()
  var shoe = Shoe { coder: Encoder.new(settings), link: Link { fates } }, inputs = List<Input>()
  var rng = random.new(1)
  for action in actions {
    match action {
      :push(stretch, shake) => {
        for (reading, contact) in inputs_of([stretch]) {
          shaken = Reading { ..reading, x: reading.x ^ i16(rng.below(128 * Int(shake) + 1)) }
          shoe.coder.push(shaken, contact, bytes => {
            // A push sends only if it needs room, with 256 samples waiting beyond the packet.
            checked = Packet.read(bytes)
            expect inputs.size == checked.first_sample + checked.sample_count + 256
            shoe.link.send(bytes)
          }) catch _ {
            break
          }

          inputs.push((shaken, contact))
        }
      }
      :flush => {
        _ = shoe.flush() catch _ { continue }
        shoe.expect_to_have_sent(settings, inputs)
      }
    }
  }

  _ = shoe.finish() catch _ {}
  loop {
    _ = shoe.flush() catch _ { continue }
    break
  }

  shoe.expect_to_have_sent(settings, inputs)
}
