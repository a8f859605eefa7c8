// Reports the steps in one shoe's packets, and the samples that are missing between them.

import ./decoder { BadRecording }
import ./format { Sample }
import ./mounting { Direction, Mounting }
import ./packet { Packet }
import ./settings as settings_file
import ./steps { Finder, Finding, Gauge }

pub data ReportSettings {
  samples_per_second: F64,

  // The shoe's directions along the sensor's axes, of any length but zero. Up is taken as given,
  // and forward is squared to it.
  forward: [F64; 3] = [1.0, 0.0, 0.0],
  up: [F64; 3] = [0.0, 0.0, 1.0],

  // The foot's stillness is judged between samples that are this far apart.
  span: Int = 40,
}

pub table BadReportSetting | problem: Str {
  sample_rate              | "samples_per_second has to be a positive number"
  forward                  | "forward has to be three finite numbers that aren't all zero"
  up                       | "up has to be three finite numbers that aren't all zero"
  forward_along_up         | "forward and up have to be at least 10 degrees from parallel or opposite"
  span                     | "span has to be from 2 to 250"
}

BadReportSetting is Shown {
  fn text(self) -> Text { @problem }
}

internal fn gauge_for(settings: ReportSettings) -> Gauge fails BadReportSetting {
  if not settings_file.is_positive(settings.samples_per_second) { fail :sample_rate }
  forward = Direction.of_vector(settings.forward) else fail :forward
  up = Direction.of_vector(settings.up) else fail :up
  shoe = Mounting.of_directions(forward, up) else fail :forward_along_up
  span = steps.Span.of(settings.span) else fail :span
  Gauge { samples_per_second: settings.samples_per_second, mounting: shoe, span }
}

internal inline fn report<E>(bytes: [u8], settings: ReportSettings, visit: fn(Finding) fails E)
    fails BadReportSetting | BadRecording | E {
  var finder = Finder.new(gauge_for(settings))
  var packets = Packet.salvage(bytes), latest: Sample? = none
  while packets.next() is some(good) {
    if latest is some(end) {
      (at, expected) = (packets.latest_offset(), end.number + 1)
      if good.first_sample < expected {
        fail BadRecording.out_of_sequence(at, expected, good.first_sample)
      }

      if good.first_sample == expected and not good.starts_at(end.orientation) {
        fail BadRecording.angle_jump(at)
      }
    }

    for sample in good.samples() {
      if finder.add(sample) is some(finding) { visit(finding) }
      latest = sample
    }
  }
}
