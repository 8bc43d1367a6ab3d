// Tries the rules on small, messy batches, through all the steps that no proof covers.
import csv
import random
import ./batch { Batch, Parents, Sample }
import ./check { Finding, check }
import ./csv_report
import ./evidence { Tally }
import ./genotype { Genotype, Letter, Reading }
import ./sheets
import ./text_report
import ./thresholds { Minimum, Percent, Thresholds }
import ./tray { TraySize, Turn, Well }
import ./wording

const founder_count = 4
const letters: [Letter] = ['A', 'G', 'C', 'T']

pub data Case { batch: Batch, thresholds: Thresholds }
type Lab { rng: random.Rng }

fn Lab.pick<T: Copy>(edit self, choices: [T]) -> T { choices[@rng.below(choices.size)] }

fn Lab.offspring(edit self, mother: Genotype, father: Genotype) -> Genotype {
  Genotype(@pick([mother.low, mother.high]), @pick([father.low, father.high]))
}

// The thresholds are low, so that a few samples can condemn a marker, a tray or a mother.
fn Lab.thresholds(edit self) -> Thresholds {
  Thresholds {
    min_markers: Minimum(1 + @rng.below(6)),
    min_distinguishing: Minimum(1 + @rng.below(3)),
    error_allowance: @pick<Percent>([0, 3, 12.5, 30]),
    min_samples: Minimum(1 + @rng.below(3)),
    max_marker_failures: @pick<Percent>([20, 100]),
    max_marker_mismatches: @pick<Percent>([10, 30]),
    min_explained_by_turn: @pick<Percent>([0, 30, 50]),
  }
}

// Two trays, either of which may be turned. Seedlings may be selfs, strays or parents themselves.
fn Lab.case(edit self) -> Case {
  size = TraySize { rows: 3, columns: @pick([3, 4]) }
  wells = size.rows * size.columns
  markers = 6 + @rng.below(12)
  alphabet = letters[..@pick([2, 4])]
  var plants = List<List<Genotype>>(), pedigrees = List<Parents?>()
  for id in 0..wells * 2 {
    if id < founder_count {
      plants.push(List.filled_by(markers, _ => Genotype(@pick(alphabet), @pick(alphabet))))
      pedigrees.push(none)
      continue
    }

    mother = @rng.below(min(id, founder_count + 2))
    father = (mother + 1 + @rng.below(founder_count - 1)) % founder_count
    pollen = if @rng.chance(0.7) { father } else { @pick([mother, @rng.below(id)]) }
    plants.push(List.filled_by(markers, at => @offspring(plants[mother][at], plants[pollen][at])))
    pedigrees.push(if @rng.chance(0.05) { none } else { Parents { mother, father } })
  }

  turns = List.filled_by(2, _ => if @rng.chance(0.2) { @pick(Turn.all) } else { none })
  var places = List.filled_by(plants.size, id => id)
  if @rng.chance(0.5) { @rng.shuffle(edit places) }  // Otherwise the parents share a tray.

  // The plant that ended up in each place.
  var sources = List.filled(plants.size, 0)
  for id, place in places {
    var well = well_at(place % wells, size)
    if turns[place / wells] is some(turn) and size.allows(turn) { well = size.moved(well, turn) }
    sources[place / wells * wells + well.row * size.columns + well.column] = id
  }

  var batch = Batch.new(List.filled_by(markers, at => "m{at}"), size)
  for id, place in places {
    batch.add_sample("s{id}", @read(plants[sources[place]], alphabet))
    batch.add_position("s{id}", "T{place / wells}", well_at(place % wells, size))
  }

  for id, pedigree in pedigrees {
    parents = pedigree else continue
    batch.add_pedigree("s{id}", "s{parents.mother}", "s{parents.father}")
  }

  Case { batch, thresholds: @thresholds() }
}

fn well_at(place: Int, size: TraySize) -> Well {
  Well { row: place / size.columns, column: place % size.columns }
}

// Some samples are only partly read. m0 often fails, and m1 is often misread.
fn Lab.read(edit self, plant: [Genotype], alphabet: [Letter]) -> List<Reading> {
  unread = @pick([0.0, 0.0, 0.1, 0.6])
  List.filled_by(plant.size, at => {
    if @rng.chance(unread) { return :not_run }
    if @rng.chance(if at == 0 { 0.3 } else { 0.03 }) { return :failed }
    is_misread = @rng.chance(if at == 1 { 0.5 } else { 0.02 })
    :called(if is_misread { Genotype(@pick(alphabet), @pick(alphabet)) } else { plant[at] })
  })
}

pub fn cases(seed: u64, count: Size = 5) -> List<Case> {
  var lab = Lab { rng: random.new(seed) }
  List.filled_by(count, _ => lab.case())
}

// The same pedigrees and positions, with just these markers, and with the readings that are given.
fn rebuilt(
  batch: Batch,
  markers: [Size],
  reading_of: fn(Size, Size) -> Reading,
  unplaced: [Size] = [],
) -> Batch {
  var other = Batch.new(markers.map(marker => batch.marker_names[marker]), batch.tray_size)
  for id, sample in batch.samples {
    other.add_sample(sample.name, markers.map(marker => reading_of(id, marker)))
  }

  for sample in batch.samples {
    parents = sample.parents else continue
    other.add_pedigree(
      sample.name,
      batch.samples[parents.mother].name,
      batch.samples[parents.father].name,
    )
  }

  for tray, layout in batch.trays {
    for well, id in layout {
      if not unplaced.has(id) { other.add_position(batch.samples[id].name, tray, well) }
    }
  }

  other
}

// The same batch, with every fifth sample taken off its tray.
pub fn with_empty_wells(batch: Batch) -> Batch {
  rebuilt(
    batch,
    List.filled_by(batch.marker_names.size, at => Size(at)),
    (id, at) => batch.samples[id].readings[at],
    unplaced: List.filled_by(batch.samples.size / 5, n => Size(n * 5 + 4)),
  )
}

fn dropping_nothing(thresholds: Thresholds) -> Thresholds {
  Thresholds { ..thresholds, max_marker_failures: 100, max_marker_mismatches: 100 }
}

test "these batches reach every kind of verdict, turn and dropped marker" {
  reports = cases(1, 300).map(case => check(case.batch, case.thresholds))
  findings = reports.flat_map(report => report.findings)
  expect Set.of(findings.map(finding => finding.verdict)).size == 14
  expect findings.count(finding => finding.follow_up?.would_settle == true) >= 100
  for turn in Turn.all {
    expect reports.any(
      report => report.rotations.tests.any(one => one.is_suspected and one.turn == turn)
    )
  }

  expect reports.count(report => report.panel.dropped.any(one => one.flaw == :often_fails)) >= 50
  expect reports.count(report => report.panel.dropped.any(one => one.flaw == :often_mismatches))
    >= 50
}

test "a report is as it would be if the dropped markers had never been run" (seed: u64) {
  for case in cases(seed) {
    report = check(case.batch, case.thresholds)
    without =
      rebuilt(case.batch, report.panel.used, (id, at) => case.batch.samples[id].readings[at])
    plain = check(without, dropping_nothing(case.thresholds))
    expect plain.findings == report.findings and plain.rotations == report.rotations
  }
}

test "a marker that's missing in every sample changes nothing" (seed: u64) {
  for case in cases(seed) {
    (batch, thresholds) = (case.batch, dropping_nothing(case.thresholds))
    all = List.filled_by(batch.marker_names.size, at => Size(at))
    blanked = rebuilt(batch, all, (id, at) => {
      if at >= 3 {
        batch.samples[id].readings[at]
      } else if id % 2 == 0 {
        :failed
      } else {
        :not_run
      }
    })

    without = rebuilt(batch, all[3..], (id, at) => batch.samples[id].readings[at])
    (report, plain) = (check(blanked, thresholds), check(without, thresholds))
    expect plain.findings == report.findings and plain.rotations == report.rotations
  }
}

test "seedlings with no readings change no other sample's verdict" (seed: u64) {
  for case in cases(seed) {
    batch = case.batch
    var padded = copy batch
    for id, sample in batch.samples {
      parents = sample.parents else continue
      missing: Reading = if id % 2 == 0 { :failed } else { :not_run }
      name = "sibling of {sample.name}"
      padded.add_sample(name, List.filled(batch.marker_names.size, missing))
      padded.add_pedigree(
        name,
        batch.samples[parents.mother].name,
        batch.samples[parents.father].name,
      )
    }

    (report, plain) = (check(padded, case.thresholds), check(batch, case.thresholds))
    for id, finding in plain.findings { expect report.findings[id].verdict == finding.verdict }
  }
}

test "reading the markers that are said to settle a seedling settles it in the next report" (
  seed: u64,
) {
  var lab = Lab { rng: random.new(seed) }
  for _ in 0..5 {
    case = lab.case()
    batch = case.batch
    report = check(batch, case.thresholds)
    for id, finding in report.findings {
      plan = finding.follow_up else continue
      if not plan.would_settle { continue }

      parents = batch.samples[id].parents else panic("only a seedling has a follow-up")
      counts = finding.evidence else panic("a seedling has counts")
      is_self = counts.against_self.count < counts.against_cross.count
        or (counts.against_self.count == counts.against_cross.count and lab.rng.chance(0.5))
      pollen = if is_self { parents.mother } else { parents.father }
      reread = rebuilt(batch, report.panel.used, (sample, at) => {
        if sample != id or not plan.extra_markers.has(batch.marker_names[at]) {
          return batch.samples[sample].readings[at]
        }

        :called(egg) = batch.samples[parents.mother].readings[at] else panic("unread in the mother")
        :called(grain) = batch.samples[pollen].readings[at] else panic("unread in the father")
        :called(lab.offspring(egg, grain))
      })

      // The promise assumes that the new readings cast no suspicion on a tray, or on it as a
      // mother.
      after = check(reread, dropping_nothing(case.thresholds))
      verdict = after.findings[id].verdict
      if [id, parents.mother, parents.father].any(one => after.rotations.moves.has(one)) {
        continue
      }

      if verdict == :mix_up(:not_mother_of_seedlings) { continue }
      expect verdict == if is_self { :self_pollination } else { :true_cross }
    }
  }
}

// Writes a reading in any of the styles that a lab may use, with its letters in either order.
fn Lab.cell(edit self, reading: Reading) -> Text {
  match reading {
    :not_run => ""
    :failed => @pick(["--", "?", "NN", "NA", "G/?", "?/G", "AN"])
    :called(pair) => {
      (first, second) = @pick([(pair.low, pair.high), (pair.high, pair.low)])
      cell = "{Char(first)}{@pick(["", "/", ":", "|"])}{Char(second)}"
      if @rng.chance(0.5) { cell.lower_ascii() } else { cell }
    }
  }
}

// The sample sheet's rows are in a different order from the readings'.
fn Lab.sheets_of(edit self, batch: Batch) -> (Text, Text) {
  var readings = "sample,{batch.marker_names.join(",")}\n", rows = List<Text>()
  for sample in batch.samples {
    readings.add("{sample.name},{sample.readings.map(reading => @cell(reading)).join(",")}\n")
  }

  for tray, layout in batch.trays {
    for well, id in layout {
      sample = batch.samples[id]
      parents = sample.parents.map(
        two => "{batch.samples[two.mother].name},{batch.samples[two.father].name}"
      )
      rows.push("{sample.name},{parents else ","},{tray},{Char("ABC"[well.row])}{well.column + 1}")
    }
  }

  @rng.shuffle(edit rows)
  (readings, "sample,mother,father,tray,well\n{rows.join("\n")}")
}

test "the sheets give back the batch, whatever the order of each cell's letters" (seed: u64) {
  var lab = Lab { rng: random.new(seed) }
  batch = lab.case().batch
  (readings, sample_sheet) = lab.sheets_of(batch)
  var loaded = sheets.load_readings(readings, batch.tray_size)
  sheets.load_sample_sheet(edit loaded, sample_sheet)
  expect loaded == batch
}

test "both reports give each sample one line, with its own verdict and counts" (seed: u64) {
  for case in cases(seed) {
    report = check(case.batch, case.thresholds)
    text = text_report.render(case.batch, report)
    lines = text.lines().map(line => line.words().list().join(" "))
    sheet = csv_report.render(report)
    var rows = csv.named_reader(sheet, ',')
    for finding in report.findings {
      expect rows.next() and rows.get("sample") == finding.sample
      expect rows.get("verdict") == wording.verdict_name(finding.verdict)
      expect rows.get("markers_read") == "{finding.markers_read}"
      var start = "{finding.sample} {wording.verdict_name(finding.verdict)} {finding.markers_read}"
      for (column, tally) in columns_of(finding) {
        expect rows.get(column) == "{tally.count}"
          and rows.get("{column}_out_of") == "{tally.out_of}"
        start.add(" {tally.count}/{tally.out_of}")
      }

      expect lines.filter(line => line.starts_with("{finding.sample} "))
        == ["{start} {wording.notes(finding)}".trim()]

      // Only a promise that's proved may be worded as one.
      notes = rows.get("notes") else panic("no notes")
      expect notes.contains("; to settle it") == (finding.follow_up?.would_settle == true)
    }

    expect not rows.next()
  }
}

fn columns_of(finding: Finding) -> List<(Text, Tally)> {
  evidence = finding.evidence else return []
  [
    ("not_mother", evidence.against_mother),
    ("not_father", evidence.against_father),
    ("not_self", evidence.against_self),
    ("not_cross", evidence.against_cross),
    ("cross_only", evidence.cross_only),
    ("self_only", evidence.self_only),
  ]
}
