// The report for a terminal: a summary, and then a line for each sample.
import unicode
import ./batch { Batch }
import ./check { Finding, Report }
import ./wording

pub fn render(batch: Batch, report: Report) -> Text {
  [
    verdict_totals(report),
    marker_summary(batch, report),
    tray_summary(batch, report),
    sample_table(report),
  ].join("\n")
}

fn verdict_totals(report: Report) -> Text {
  var totals = Map<Text, Int>()
  for finding in report.findings { totals.increment(wording.verdict_name(finding.verdict)) }

  var rows = totals.entry_list()
  rows.sort_by(entry => -entry.value)
  "Samples: {report.findings.size}\n"
    + unicode.format_table(rows.map(entry => ["", entry.key, "{entry.value}"]), [
      :left,
      :left,
      :right,
    ])
}

fn marker_summary(batch: Batch, report: Report) -> Text {
  rows: List<List<Text>> =
    report.panel.dropped.map(dropped => ["", dropped.marker, wording.flaw(dropped)])
  "Markers: {report.panel.used.size} of {batch.marker_names.size} used\n"
    + unicode.format_table(rows, [])
}

fn tray_summary(batch: Batch, report: Report) -> Text {
  if report.rotations.tests.is_empty() {
    return "Trays: no positions were given, so none was tested\n"
  }

  rows: List<List<Text>> =
    report.rotations.tests.map(tested => ["", tested.tray, wording.rotation(tested)])
  "Trays: {report.rotations.tests.size} of size {batch.tray_size}\n"
    + unicode.format_table(rows, [])
}

const headings: List<Text> = [
  "sample", "verdict", "read", "not mother", "not father", "not self", "not cross", "cross only",
  "self only", "notes",
]

fn sample_table(report: Report) -> Text {
  unicode.format_table([headings] + report.findings.map(sample_row), [
    :left,
    :left,
    :right,
    :right,
    :right,
    :right,
    :right,
    :right,
    :right,
  ])
}

fn sample_row(finding: Finding) -> List<Text> {
  var cells: List<Text> = [
    finding.sample,
    wording.verdict_name(finding.verdict),
    "{finding.markers_read}",
  ]
  if finding.evidence is some(evidence) {
    for tally in evidence.tallies() { cells.push("{tally.count}/{tally.out_of}") }
  }

  cells.grow_to(headings.size - 1, "")
  cells.push(wording.notes(finding))
  cells
}
