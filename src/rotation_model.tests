// Compares the tray test with a slow, plain version of the rules in README.md and NOTES.md.
// It has its own geometry and scoring, and shares only `judge` and the counts, which are proved.
import ./batch { Batch, Parents, SampleId }
import ./check { check }
import ./evidence { Marker }
import ./messy_batches { cases, with_empty_wells }
import ./rotation { TrayTest }
import ./thresholds { Thresholds }
import ./tray { Turn, Well }
import ./verdict { Verdict, judge }

// Which way each turned tray is supposed to have been put in.
type Turns = Map<Text, Turn>

data Model { batch: read Batch, markers: [Marker], thresholds: Thresholds }

// The label that a sample was read under, or none if its well should have been empty.
fn Model.label(self, id: SampleId, turns: Turns) -> SampleId? {
  (rows, columns) = (@batch.tray_size.rows, @batch.tray_size.columns)
  for tray, turn in turns {
    layout = @batch.trays.get(tray) else panic("no such tray")
    var well = layout.entry_list().first_where(entry => entry.value == id)?.key else continue
    if turn == :half {
      well = Well { row: rows - 1 - well.row, column: columns - 1 - well.column }
    } else {
      for _ in 0..if turn == :clockwise { 1 } else { 3 } {
        well = Well { row: well.column, column: rows - 1 - well.row }
      }
    }

    return layout.get(well)
  }

  id
}

fn Model.is_left_empty(self, label: SampleId, turns: Turns) -> Bool {
  for id in 0..@batch.samples.size {
    if @label(id, turns) == label { return false }
  }

  true
}

const ruled_out = 0
const conflicting = 1
const too_alike = 2
const confirmed = 3

fn Model.verdict(self, id: SampleId, turns: Turns) -> Verdict? {
  parents = try @batch.samples[id].parents
  labels = Parents {
    mother: try @label(parents.mother, turns),
    father: try @label(parents.father, turns),
  }

  judge(@batch.trio(try @label(id, turns), labels).evidence(@markers), @thresholds)
}

fn Model.rank(self, id: SampleId, turns: Turns) -> Int? {
  match try @verdict(id, turns) {
    :true_cross | :self_pollination => confirmed
    :undecided(:too_few_distinguishing) => too_alike
    :undecided(:conflicting_markers) => conflicting
    :undecided(:too_few_markers) => none
    else => ruled_out
  }
}

fn Model.is_under_a_child(self, parent: SampleId, turns: Turns) -> Bool {
  label = @label(parent, turns) else return false
  @batch.samples[label].parents is some(two) and [two.mother, two.father].has(parent)
}

// Whether the seedling that would have been read under this label doesn't fit its mother.
fn Model.is_misfit_under(self, label: SampleId, turns: Turns) -> Bool {
  for id in 0..@batch.samples.size {
    if @label(id, turns) != label { continue }
    return @verdict(id, turns) is some(:mix_up(:not_from_mother) | :undecided(:stray_or_mix_up))
  }

  false
}

fn Model.score(self, tray: Text, turn: Turn, assumed: Turns) -> TrayTest {
  alone = Map.of_pairs([(tray, turn)])
  var trial = copy assumed, score = TrayTest { tray, turn }
  trial[tray] = turn
  for id, sample in @batch.samples {
    parents = sample.parents else continue
    is_moved = @label(id, alone) != id
    has_moved_parent =
      [parents.mother, parents.father].any(parent => @label(parent, alone) != parent)
    if not is_moved and not has_moved_parent { continue }

    before = @rank(id, assumed) else continue
    is_impossible = before == confirmed
      and [id, parents.mother, parents.father].any(label => @is_left_empty(label, alone))
    var after = (if is_impossible { ruled_out } else { @rank(id, trial) }) else continue
    is_selfed_sibling =
      @is_under_a_child(parents.mother, alone) and @verdict(id, trial) == :self_pollination
    is_sired_by_sibling =
      @is_under_a_child(parents.father, alone) and @is_misfit_under(parents.father, trial)
    as_labeled = @rank(@label(id, alone) else id, assumed) else before
    if (is_selfed_sibling or is_sired_by_sibling) and as_labeled <= conflicting {
      after = min(after, as_labeled)
    }

    score.compared += 1
    if max(before, after) < confirmed and (not is_moved or (has_moved_parent and after > before)) {
      continue
    }

    score.better += Int(after > before)
    score.worse += Int(after < before)
    score.troubled += Int(after > before or before <= conflicting)
  }

  gain = score.better - score.worse
  score.is_suspected = gain >= @thresholds.min_samples
    and gain * 10_000 >= score.troubled * @thresholds.min_explained_by_turn.units
  score
}

// A suspected turn beats one that isn't, and then the greater gain wins, and then the first turn.
fn Model.best(self, tray: Text, assumed: Turns) -> TrayTest {
  var best = @score(tray, :half, assumed)
  if @batch.tray_size.rows != @batch.tray_size.columns { return best }
  for turn in [Turn.clockwise, :counterclockwise] {
    other = @score(tray, turn, assumed)
    if (other.is_suspected, other.better - other.worse)
        > (best.is_suspected, best.better - best.worse) {
      best = other
    }
  }

  best
}

// Each round's suspects are tried again, the clearest first, with the turns so far assumed.
fn Model.run(self) -> (List<TrayTest>, Turns) {
  var turns = Turns(), found = Map<Text, TrayTest>()
  loop {
    tests = @batch.trays.keys().map(tray => found.get(tray) else @best(tray, turns))
    suspects = tests.filter(one => one.is_suspected and not turns.has(one.tray))
    if suspects.is_empty() { return (tests, turns) }
    for suspect in suspects.sorted_by(one => one.worse - one.better) {
      again = @best(suspect.tray, turns)
      if not again.is_suspected { continue }
      turns[again.tray] = again.turn
      found[again.tray] = again
    }
  }
}

test "each tray's test, and each likely identity, is that of a plain version" (seed: u64) {
  for index, case in cases(seed, 30) {
    batch = if index < 20 { case.batch } else { with_empty_wells(case.batch) }
    report = check(batch, case.thresholds)
    model = Model { batch, markers: report.panel.used, thresholds: case.thresholds }
    (tests, turns) = model.run()
    expect report.rotations.tests == tests

    var identities = List<Text?>.filled(batch.samples.size, none)
    for id, sample in batch.samples {
      if model.label(id, turns) is some(label) and label != id { identities[label] = sample.name }
    }

    expect report.findings.map(finding => finding.likely_identity) == identities
  }
}
