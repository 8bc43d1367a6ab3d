// Builds a batch from the lab's two CSV sheets: the readings, and the sample sheet.
import csv
import ./batch { Batch }
import ./genotype { Reading }
import ./tray { TraySize, Well }

pub data SheetError { line: Int, message: Text }

pub SheetError is Shown {
  fn text(self) -> Text { "line {@line}: {@message}" }
}

// Reads a sheet with the samples' names in its first column, and a column for each marker.
pub fn load_readings(text: Str, tray_size: TraySize = TraySize {}) -> Batch {
  var sheet = open(text)
  if sheet.names.size < 2 {
    fail refusal(sheet, "expected a header that names the markers")
  }

  var batch = Batch.new(sheet.names[1..].map(name => Text(name.trim())), tray_size) catch e {
    fail refusal(sheet, "{e}")
  }

  while next_row(edit sheet) {
    readings = readings_in_row(sheet)
    batch.add_sample(sheet.row[0].trim(), readings) catch e { fail refusal(sheet, "{e}") }
  }

  batch
}

fn readings_in_row(sheet: csv.Reader) -> List<Reading> {
  var readings = List<Reading>()
  for column in 1..sheet.row.size {
    cell = sheet.row[column]
    reading = Reading.parse(cell)
      else fail refusal(sheet, "\"{cell}\" at marker {sheet.names[column]} isn't a pair of letters")
    readings.push(reading)
  }

  readings
}

// Adds what a sample sheet says to the batch. It has the columns sample, mother and father, and may
// have tray and well. If it fails, the rows before the bad one have been added.
pub fn load_sample_sheet(edit batch: Batch, text: Str) {
  var sheet = open(text)
  sheet.rename_columns(name => name.trim().lower_ascii()) catch e { fail malformed(e) }
  for name in ["sample", "mother", "father"] {
    if not sheet.names.has(name) { fail refusal(sheet, "there's no column named {name}") }
  }

  while next_row(edit sheet) {
    add_pedigree(edit batch, sheet)
    add_position(edit batch, sheet)
  }
}

fn add_pedigree(edit batch: Batch, sheet: csv.Reader) {
  (mother, father) = (cell(sheet, "mother"), cell(sheet, "father"))
  if mother == "" and father == "" { return }
  if mother == "" or father == "" { fail refusal(sheet, "expected both a mother and a father") }

  batch.add_pedigree(cell(sheet, "sample"), mother, father) catch e { fail refusal(sheet, "{e}") }
}

fn add_position(edit batch: Batch, sheet: csv.Reader) {
  (tray, well_name) = (cell(sheet, "tray"), cell(sheet, "well"))
  if tray == "" and well_name == "" { return }
  if tray == "" or well_name == "" { fail refusal(sheet, "expected both a tray and a well") }

  well = Well.parse(well_name) else fail refusal(sheet, "\"{well_name}\" isn't a well, such as A1")
  batch.add_position(cell(sheet, "sample"), tray, well) catch e { fail refusal(sheet, "{e}") }
}

fn open(text: Str) -> csv.Reader {
  csv.named_reader(text, csv.guess_separator(text)) catch e { fail malformed(e) }
}

// Skips rows of empty cells, which spreadsheets often leave at the end.
fn next_row(edit sheet: csv.Reader) -> Bool {
  while sheet.next() catch e { fail malformed(e) } {
    if sheet.row.any(text => not text.is_blank()) { return true }
  }

  false
}

fn cell(sheet: csv.Reader, column: Str) -> Str { (sheet.get(column) else "").trim() }

fn refusal(sheet: csv.Reader, message: Str) -> SheetError {
  SheetError { line: sheet.line, message }
}

fn malformed(error: csv.ParseError) -> SheetError {
  SheetError { line: error.line, message: "{error.kind.message()}" }
}
