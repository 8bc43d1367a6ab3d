// The report for a spreadsheet, with a row for each sample.
import csv
import ./check { Finding, Report }
import ./wording

// Each tally takes two columns, since a spreadsheet would read 3/12 as a date.
const headings: List<Text> = [
  "sample", "verdict", "markers_read", "not_mother", "not_mother_out_of", "not_father",
  "not_father_out_of", "not_self", "not_self_out_of", "not_cross", "not_cross_out_of", "cross_only",
  "cross_only_out_of", "self_only", "self_only_out_of", "notes",
]

pub fn render(report: Report) -> Text {
  var sheet = csv.Writer.for_people(',', line_ending: :lf)
  sheet.write_row(headings)
  for finding in report.findings { sheet.write_row(sample_row(finding)) }
  sheet.take_text()
}

fn sample_row(finding: Finding) -> List<Text> {
  var cells: List<Text> = [
    finding.sample,
    wording.verdict_name(finding.verdict),
    "{finding.markers_read}",
  ]
  if finding.evidence is some(evidence) {
    for tally in evidence.tallies() { cells.extend(["{tally.count}", "{tally.out_of}"]) }
  }

  cells.grow_to(headings.size - 1, "")
  cells.push(wording.notes(finding))
  cells
}
