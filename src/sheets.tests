import ./batch { Parents }
import ./helpers { row }

const readings = "sample,m1,m2\nM,AA,C/C\nF,GG,--\ns,G:A,\n"

fn load(readings_text: Str, sample_sheet: Str) -> Batch {
  var batch = load_readings(readings_text)
  load_sample_sheet(edit batch, sample_sheet)
  batch
}

fn complaint(readings_text: Str, sample_sheet: Str = "sample,mother,father\n") -> Text {
  _ = load(readings_text, sample_sheet) catch e { return "{e}" }
  "accepted"
}

test "the two sheets make a batch" {
  batch = load(readings, "sample,mother,father\nM,,\ns,M,F\n")
  expect batch.marker_names == ["m1", "m2"]
  expect batch.samples.map(sample => sample.readings) == [row("AA CC"), row("GG --"), row("AG _")]
  expect batch.samples.map(sample => sample.parents)
    == [none, none, Parents { mother: 0, father: 1 }]
}

test "a spreadsheet's habits are accepted" {
  batch = load(
    "\u{feff}; m1 ;m2\r\nM;AA;C|C\r\n F ;GG;--\r\ns;ga;\r\n;;\r\n",
    "Notes\tFather\t Mother\tSAMPLE\nwilted\tF \tM\ts\n\t\t\t\n",
  )
  expect batch.marker_names == ["m1", "m2"]
  expect batch.samples == load(readings, "sample,mother,father\ns,M,F\n").samples
}

test "bad readings are refused, with their line" {
  expect complaint("") == "line 1: expected a header that names the markers"
  expect complaint("sample,m1, m1\n") == "line 1: marker m1 is listed twice"
  expect complaint("sample,m1\nM,AA\nM,AA\n") == "line 3: sample M is listed twice"
  expect complaint("sample,m1\n,AA\n") == "line 2: a name is blank"
  expect complaint("sample,m1\nM,A:-\n") == `line 2: "A:-" at marker m1 isn't a pair of letters`
  expect complaint("sample,m1,m2\nM,AA\n").starts_with("line 2: ")
}

test "a bad sample sheet is refused, with its line" {
  expect complaint(readings, "sample,mother\n") == "line 1: there's no column named father"
  expect complaint(readings, "sample,mother,father\ns,M,\n")
    == "line 2: expected both a mother and a father"
  expect complaint(readings, "sample,mother,father\n\nt,M,F\n")
    == "line 3: sample t isn't among the readings"
}

const with_positions = "sample,mother,father,tray,well\n"

test "the sample sheet may give positions" {
  batch = load(readings, "{with_positions}M,,,T1,A1\nF,,,,\ns,M,F,T1,b03\n")
  expect batch.trays.get("T1")?.entry_list().map(entry => (entry.key, entry.value))
    == [(Well { row: 0, column: 0 }, 0), (Well { row: 1, column: 2 }, 2)]
}

test "a bad position is refused, with its line" {
  expect complaint(readings, "{with_positions}M,,,,A1") == "line 2: expected both a tray and a well"
  expect complaint(readings, "{with_positions}M,,,T1,13") == `line 2: "13" isn't a well, such as A1`
  expect complaint(readings, "{with_positions}M,,,T1,A13")
    == "line 2: sample M is in a well outside a tray of size 8x12"
}
