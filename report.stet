// Reports the steps in one shoe's packets, and the samples that are missing between them.

import ./decoder { BadRecording }
import ./format { Sample, SampleNumber }
import ./packet { Packet }
import ./settings as settings_file
import ./steps { Finder, Step }

pub data ReportSettings {
  samples_per_second: F64,

  // The foot's stillness is judged between samples that are this far apart.
  span: Int = 40,
}

pub table BadReportSetting | problem: Str {
  sample_rate              | "samples_per_second has to be a positive number"
  span                     | "span has to be from 2 to 250"
}

BadReportSetting is Shown {
  fn text(self) -> Text { @problem }
}

// A gap has the first and last samples that are missing.
pub type Finding = step(Step) | gap(first: SampleNumber, last: SampleNumber)

fn finder_for(settings: ReportSettings) -> Finder fails BadReportSetting {
  if not settings_file.is_positive(settings.samples_per_second) { fail :sample_rate }
  span = steps.Span.of(settings.span) else fail :span
  Finder.new(settings.samples_per_second, span)
}

internal inline fn report<E>(bytes: [u8], settings: ReportSettings, visit: fn(Finding) fails E)
    fails BadReportSetting | BadRecording | E {
  var finder = finder_for(settings), packets = Packet.salvage(bytes), latest: Sample? = none
  while packets.next() is some(good) {
    if latest is some(end) {
      (at, expected) = (packets.latest_offset(), end.number + 1)
      if good.first_sample > expected {
        visit(:gap(expected, good.first_sample - 1))
      } else if good.first_sample < expected {
        fail BadRecording.out_of_sequence(at, expected, good.first_sample)
      } else if not good.starts_at(end.orientation) {
        fail BadRecording.angle_jump(at)
      }
    }

    for sample in good.samples() {
      if finder.add(sample) is some(step) { visit(:step(step)) }
      latest = sample
    }
  }
}
