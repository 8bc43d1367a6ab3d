// Judges from genetic markers whether seedlings came from their stated parents.
//
// Build a `Batch`, or load one from the lab's two sheets, and pass it to `check`.

pub module

import ./src/alternatives
import ./src/batch as batches
import ./src/check as checks
import ./src/csv_report
import ./src/evidence
import ./src/follow_up
import ./src/genotype
import ./src/rotation
import ./src/screening
import ./src/sheets
import ./src/text_report
import ./src/thresholds as limits
import ./src/tray
import ./src/verdict

// What goes in.
pub type Batch = batches.Batch
pub type BatchError = batches.BatchError
pub type Sample = batches.Sample
pub type Parents = batches.Parents
pub type Reading = genotype.Reading
pub type Genotype = genotype.Genotype
pub type Letter = genotype.Letter
pub type TraySize = tray.TraySize
pub type Side = tray.Side
pub type Well = tray.Well
pub type Thresholds = limits.Thresholds
pub type Minimum = limits.Minimum
pub type Percent = limits.Percent
pub type Hundredths = limits.Hundredths
pub type SheetError = sheets.SheetError

// What comes out.
pub type Report = checks.Report
pub type Finding = checks.Finding
pub type Verdict = verdict.Verdict
pub type Suspicion = verdict.Suspicion
pub type Doubt = verdict.Doubt
pub type Evidence = evidence.Evidence
pub type Tally = evidence.Tally
pub type FollowUp = follow_up.FollowUp
pub type Cross = alternatives.Cross
pub type Panel = screening.Panel
pub type DroppedMarker = screening.DroppedMarker
pub type Flaw = screening.Flaw
pub type Rotations = rotation.Rotations
pub type TrayTest = rotation.TrayTest
pub type Turn = tray.Turn

// Gives every sample in a batch its verdict.
pub fn check(batch: Batch, thresholds: Thresholds = Thresholds {}) -> Report {
  checks.check(batch, thresholds)
}

// Reads a CSV sheet with the samples' names in its first column, and a column for each marker.
pub fn load_readings(text: Str, tray_size: TraySize = TraySize {}) -> Batch fails SheetError {
  sheets.load_readings(text, tray_size)
}

// Adds the pedigrees and positions in a CSV sample sheet. If it fails, the rows before the bad one
// have been added.
pub fn load_sample_sheet(edit batch: Batch, text: Str) fails SheetError {
  sheets.load_sample_sheet(edit batch, text)
}

// The report for a terminal.
pub fn render_text(batch: Batch, report: Report) -> Text { text_report.render(batch, report) }

// The report for a spreadsheet, with a row for each sample.
pub fn render_csv(report: Report) -> Text { csv_report.render(report) }
