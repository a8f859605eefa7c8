// What each of the package's readers makes of some bytes, gathered into a list.

import ../gyropack { BadRecording, Finding, Packet, ReportSettings, Sample }

pub fn decode_all(bytes: [u8]) -> List<Sample> {
  var samples = List<Sample>()
  gyropack.decode(bytes, sample => samples.push(sample))
  samples
}

// What decoding visits, and what stops it.
pub fn decode_outcome(bytes: [u8]) -> (List<Sample>, BadRecording?) {
  var samples = List<Sample>()
  gyropack.decode(bytes, sample => samples.push(sample)) catch problem { return (samples, problem) }
  (samples, none)
}

pub fn salvage_all(bytes: [u8]) -> List<Sample> {
  var saved = List<Sample>()
  for checked in Packet.salvage(bytes) { saved.append(checked.samples().list()) }
  saved
}

// The numbers of each packet's first and last samples.
pub fn runs_of(packets: [List<u8>]) -> List<(Int, Int)> {
  packets.map(bytes => {
    checked = Packet.read(bytes)
    (checked.first_sample, checked.first_sample + checked.sample_count - 1)
  })
}

pub const default_report = ReportSettings { samples_per_second: 1000.0 }

pub fn findings_in(
  packets: [List<u8>],
  settings: ReportSettings = default_report,
) -> List<Finding> {
  var findings = List<Finding>()
  gyropack.report_steps(packets.join([]), settings, finding => findings.push(finding))
  findings
}

// What a report gives, and what stops it.
pub fn report_outcome(
  bytes: [u8],
  settings: ReportSettings = default_report,
) -> (List<Finding>, BadRecording?) {
  var findings = List<Finding>()
  gyropack.report_steps(
    bytes,
    settings,
    finding => findings.push(finding),
  ) catch BadRecording(problem) {
    return (findings, problem)
  }

  (findings, none)
}

// The findings' numbers and times.
pub fn outline(findings: [Finding]) -> List<Text> {
  findings.map(finding => match finding {
    :step(step) => {
      stride_time = if step.stride_seconds is some(seconds) { ", stride {seconds}" } else { "" }
      "{step.landing} to {step.takeoff}, contact {step.contact_seconds}{stride_time}"
    }
    :gap(first, last) => "gap {first} to {last}"
  })
}

// For a visitor that gives up.
pub data Stopped {}
