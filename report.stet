// Reports the steps in one shoe's packets, and the samples that are missing between them.

import ./format { SampleNumber }
import ./packet { Packet }
import ./settings as settings_file
import ./steps { Finder, Step }

pub data ReportSettings { samples_per_second: F64 }

pub table BadReportSetting | problem: Str {
  sample_rate              | "samples_per_second has to be a positive number"
}

BadReportSetting is Shown {
  fn text(self) -> Text { @problem }
}

// A gap has the first and last samples that are missing.
pub type Finding = step(Step) | gap(first: SampleNumber, last: SampleNumber)

fn finder_for(settings: ReportSettings) -> Finder fails BadReportSetting {
  if not settings_file.is_positive(settings.samples_per_second) { fail :sample_rate }
  Finder.new(settings.samples_per_second)
}

internal inline fn report<E>(bytes: [u8], settings: ReportSettings, visit: fn(Finding) fails E)
    fails BadReportSetting | E {
  var finder = finder_for(settings), latest: format.Sample? = none
  for good in Packet.salvage(bytes) {
    if latest is some(end) and good.first_sample > end.number + 1 {
      visit(:gap(end.number + 1, good.first_sample - 1))
    }

    for sample in good.samples() {
      if finder.add(sample) is some(step) { visit(:step(step)) }
      latest = sample
    }
  }
}
