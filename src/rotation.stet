// Tests whether a tray that was put in the wrong way round explains a batch's mismatches.
//
// A test judges the seedlings twice: once as they're labeled, and once with each of the tray's
// samples given the readings from the well that it would have ended up in.
import ./batch { Batch, Parents, Sample, SampleId }
import ./evidence { Marker }
import ./thresholds { Thresholds }
import ./tray { Turn }
import ./verdict { Verdict, judge }

// The counts are of the seedlings that are on the tray or have a parent there.
pub data TrayTest {
  tray: Text,
  turn: Turn,
  // Those with enough readings to be judged both ways.
  compared: Int = 0,
  // Those that mismatch as they're labeled, or that fit better with the turn.
  troubled: Int = 0,
  better: Int = 0,
  worse: Int = 0,
  is_suspected: Bool = false,
}

pub data Rotations {
  // The best-fitting turn of each tray, in the batch's order.
  tests: List<TrayTest>,
  // For each sample that a suspected turn moved, the label that its readings would be under. That's
  // none if it ended up in a well that should have been empty.
  moves: Moves,
}

pub type Moves = Map<SampleId, SampleId?>

pub fn find_rotations(batch: Batch, markers: [Marker], thresholds: Thresholds) -> Rotations {
  var search = Search { batch, markers, thresholds, offspring: offspring_of(batch) }
  var tests = Map<Text, TrayTest>()

  // A turned tray of parents spoils the tests of other trays. So the clearest case is taken first,
  // and the rest are tested again with its turn assumed, until nothing more is found.
  loop {
    var suspects = List<TrayTest>()
    for tray, _ in batch.trays {
      if search.turned.has(tray) { continue }
      best = search.best_turn(tray)
      if best.is_suspected { suspects.push(best) }
      tests[tray] = best
    }

    if suspects.is_empty() {
      return Rotations { tests: tests.values(), moves: search.moves }
    }

    suspects.sort_by(suspect => -suspect.gain())
    for suspect in suspects {
      tests[suspect.tray] = search.assume_if_suspected(suspect.tray)
    }
  }
}

// For each label that a suspected turn put another sample under, that sample.
pub fn Rotations.identities(self) -> Map<SampleId, SampleId> {
  var identities = Map<SampleId, SampleId>()
  for id, label in @moves {
    if label is some(holder) { identities[holder] = id }
  }

  identities
}

// Whether a seedling would be compared with the wrong readings for one of its parents.
pub fn moves_a_parent(moves: Moves, sample: Sample) -> Bool {
  sample.parents is some(parents) and (moves.has(parents.mother) or moves.has(parents.father))
}

data Search {
  batch: read Batch,
  markers: [Marker],
  thresholds: Thresholds,
  offspring: List<List<SampleId>>,
  // The trays that are assumed to be turned so far, and where that puts their samples.
  turned: Set<Text> = Set(),
  moves: Moves = Map(),
}

fn offspring_of(batch: Batch) -> List<List<SampleId>> {
  var offspring = List.filled(batch.samples.size, List<SampleId>())
  for id, sample in batch.samples {
    parents = sample.parents else continue
    offspring[parents.mother].push(id)
    offspring[parents.father].push(id)
  }

  offspring
}

fn Search.assume_if_suspected(edit self, tray: Str) -> TrayTest {
  best = @best_turn(tray)
  if best.is_suspected {
    @turned.add(tray)
    for id, label in @moves_of(tray, best.turn) { @moves[id] = label }
  }

  best
}

fn Search.best_turn(self, tray: Str) -> TrayTest {
  tests = Turn.all.filter(turn => @batch.tray_size.allows(turn)).map(turn => @try_turn(tray, turn))
  tests.min_by(one => (not one.is_suspected, -one.gain())) else panic("any tray allows a half turn")
}

fn Search.try_turn(self, tray: Str, turn: Turn) -> TrayTest {
  trial = @moves_of(tray, turn)
  var affected = Set.of(trial.keys())
  for id, _ in trial { affected.extend(@offspring[id]) }

  var outcome = TrayTest { tray, turn }
  for id in affected {
    before = @fit(id, Map()) else continue
    after = @fit(id, trial) else continue
    outcome.compared += 1
    if is_telling(before, after, trial, id, @batch.samples[id]) { outcome.add(before, after) }
  }

  outcome.is_suspected = outcome.explains_trouble(@thresholds)
  outcome
}

// Whether a seedling's two fits say anything about the turn.
fn is_telling(before: Fit, after: Fit, trial: Moves, id: SampleId, sample: Sample) -> Bool {
  if before == :confirmed or after == :confirmed { return true }

  // A seedling elsewhere may be on another turned tray.
  if not trial.has(id) { return false }

  // Two hybrids in the parents' place would fit any of their siblings. So a turn that moves a
  // seedling's parent gets no credit for anything short of confirming it.
  Int(after) <= Int(before) or not moves_a_parent(trial, sample)
}

fn TrayTest.add(edit self, before: Fit, after: Fit) {
  if Int(after) > Int(before) { @better += 1 }
  if Int(after) < Int(before) { @worse += 1 }
  if Int(after) > Int(before) or before is :ruled_out | :conflicting { @troubled += 1 }
}

// Turning a correctly placed tray also mends a few seedlings by chance, but breaks as many.
fn TrayTest.gain(self) -> Int { @better - @worse }

fn TrayTest.explains_trouble(self, thresholds: Thresholds) -> Bool {
  @gain() >= thresholds.min_samples
    and @gain() * 10_000 >= @troubled * thresholds.min_explained_by_turn.units
}

fn Search.moves_of(self, tray: Str, turn: Turn) -> Moves {
  layout = @batch.trays.get(tray) else panic("the tray's name came from the batch")
  var moves = Moves()
  for well, id in layout {
    destination = @batch.tray_size.moved(well, turn)
    if destination != well { moves[id] = layout.get(destination) }
  }

  moves
}

// From worst to best. A parent that has its own seedling's readings makes a family unclear, with
// no mismatch at all, so the test has to see that step too.
type Fit = ruled_out | conflicting | unclear | confirmed

// Returns none if the sample isn't a seedling, or has too few readings to judge.
fn Search.fit(self, id: SampleId, trial: Moves) -> Fit? {
  parents = try @batch.samples[id].parents
  trio = @batch.trio(try @label(id, trial), Parents {
    mother: try @label(parents.mother, trial),
    father: try @label(parents.father, trial),
  })

  fit_of(judge(trio.evidence(@markers), @thresholds))
}

fn Search.label(self, id: SampleId, trial: Moves) -> SampleId? {
  if trial.get(id) is some(label) { return label }
  if @moves.get(id) is some(label) { label } else { id }
}

table fit_of(verdict: Verdict) -> Fit? {
  :true_cross or :self_pollination    => :confirmed
  :undecided(:too_few_distinguishing) => :unclear
  :undecided(:conflicting_markers)    => :conflicting
  :stray_pollen or :mix_up(_) or :undecided(:stray_or_mix_up) => :ruled_out
  _                                   => none
}
