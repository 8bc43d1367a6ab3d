// Tests whether a tray that was put in the wrong way round explains a batch's mismatches.
//
// A test judges the seedlings twice: once as they're labeled, and once with each of the tray's
// samples given the readings from the well that it would have ended up in.
import ./batch { Batch, Parents, Sample, SampleId }
import ./evidence { Evidence, Marker }
import ./laws
import ./thresholds { Thresholds }
import ./tray { Turn }
import ./verdict { Verdict, judge }

// The counts are of the seedlings that are on the tray or have a parent there.
pub data TrayTest {
  tray: Text,
  turn: Turn,
  // Those with enough readings to be judged both ways.
  compared: Int = 0,
  // Those that mismatch as they're labeled, or that fit better with the turn.
  troubled: Int = 0,
  better: Int = 0,
  worse: Int = 0,
  is_suspected: Bool = false,
}

pub data Rotations {
  // The best-fitting turn of each tray, in the batch's order.
  tests: List<TrayTest>,
  // For each sample that a suspected turn moved, the label that its readings would be under. That's
  // none if it ended up in a well that should have been empty.
  moves: Moves,
}

pub type Moves = Map<SampleId, SampleId?>

pub fn find_rotations(batch: Batch, markers: [Marker], thresholds: Thresholds) -> Rotations {
  claim result.accounts_for(batch) and result.is_fair(batch, markers, thresholds)

  var search = Search { batch, markers, thresholds, offspring: offspring_of(batch) }
  var tests = Map<Text, TrayTest>()

  // A turned tray of parents spoils the tests of other trays. So the clearest case is taken first,
  // and the rest are tested again with its turn assumed, until nothing more is found.
  loop {
    invariant identical(search.batch, batch) and search.is_consistent() and search.is_told_by(tests)
    invariant every tray, _ in tests { batch.trays.has(tray) }
    invariant search.thresholds == thresholds
    invariant if are_all_confirmed(batch, markers, thresholds) {
      search.is_untroubled() and search.turned.is_empty()
    }

    var suspects = List<TrayTest>()
    for tray, _ in batch.trays {
      invariant search.is_told_by(tests)
      invariant if search.is_untroubled() { suspects.is_empty() }
      invariant every name, _ in tests { batch.trays.has(name) }
      invariant every name, _ in batch.trays {
        _rest.has(name)
          or (tests.get(name) is some(tested)
            and (not suspects.is_empty() or tested.is_suspected == search.turned.has(name)))
      }

      invariant every i, one in suspects {
        batch.trays.has(one.tray)
          and not _rest.has(one.tray)
          and not search.turned.has(one.tray)
          and every j in 0..i { suspects[j].tray != one.tray }
      }

      if search.turned.has(tray) { continue }
      best = search.best_turn(tray)
      if best.is_suspected { suspects.push(best) }
      tests[tray] = best
    }

    if suspects.is_empty() {
      return Rotations { tests: tests.values(), moves: search.moves }
    }

    suspects.sort_by(suspect => -suspect.gain())
    for done, suspect in suspects {
      invariant identical(search.batch, batch)
        and search.is_consistent()
        and search.is_told_by(tests)
      invariant every name, _ in tests { batch.trays.has(name) }
      invariant search.thresholds == thresholds
      invariant every i in done..suspects.size { not search.turned.has(suspects[i].tray) }

      tests[suspect.tray] = search.assume_if_suspected(suspect.tray)
    }
  }
}

// Every tray has one test, and the samples that count as moved are just those on the trays that are
// reported as rotated, apart from any in a middle well.
pub spec fn Rotations.accounts_for(self, batch: Batch) -> Bool {
  (every tray, _ in batch.trays {
    any tested in @tests { tested.tray == tray }
  })
    and (every i, tested in @tests {
      batch.trays.has(tested.tray) and every j in 0..i { @tests[j].tray != tested.tray }
    })
    and every id: SampleId {
      @moves.has(id) == any tested in @tests {
        tested.is_suspected and is_turned_with(batch, id, tested.tray)
      }
    }
}

// A tray is suspected just when its counts meet the thresholds, and none is in a batch whose every
// seedling is confirmed as it's labeled.
pub spec fn Rotations.is_fair(
  self,
  batch: Batch,
  markers: [Marker],
  thresholds: Thresholds,
) -> Bool {
  every tested in @tests {
    tested.follows(thresholds)
      and not (tested.is_suspected and are_all_confirmed(batch, markers, thresholds))
  }
}

spec fn TrayTest.follows(self, thresholds: Thresholds) -> Bool {
  0 <= @worse
    and 0 <= @better <= @troubled <= @compared
    and @is_suspected
      == (@better - @worse >= thresholds.min_samples
        and (@better - @worse) * 10_000 >= @troubled * thresholds.min_explained_by_turn.units)
}

spec fn are_all_confirmed(batch: Batch, markers: [Marker], thresholds: Thresholds) -> Bool {
  every id in 0..batch.samples.size {
    if batch.stated_trio(id) is some(trio) {
      every evidence: Evidence {
        if trio.is_counted_by(evidence, markers) {
          laws.shows_cross(evidence, thresholds) or laws.shows_self(evidence, thresholds)
        }
      }
    }
  }
}

pub spec fn is_turned_with(batch: Batch, id: SampleId, tray: Str) -> Bool {
  batch.trays.get(tray) is some(layout)
    and any well, holder in layout { holder == id and not batch.tray_size.is_middle(well) }
}

// For each label that a turn put another sample under, that sample.
pub type Identities = Map<SampleId, SampleId>

pub fn identities_of(moves: Moves) -> Identities {
  var identities = Identities()
  for id, label in moves {
    if label is some(holder) { identities[holder] = id }
  }

  identities
}

// Whether a seedling would be compared with the wrong readings for one of its parents.
pub fn moves_a_parent(moves: Moves, sample: Sample) -> Bool {
  sample.parents is some(parents) and (moves.has(parents.mother) or moves.has(parents.father))
}

data Search {
  batch: read Batch,
  markers: [Marker],
  thresholds: Thresholds,
  offspring: List<List<SampleId>>,
  // The trays that are assumed to be turned so far, and where that puts their samples.
  turned: Set<Text> = Set(),
  moves: Moves = Map(),
}

spec fn Search.is_consistent(self) -> Bool {
  every id: SampleId {
    @moves.has(id) == any tray in @turned { is_turned_with(@batch, id, tray) }
  }
}

spec fn Search.is_untroubled(self) -> Bool {
  @moves.is_empty() and are_all_confirmed(@batch, @markers, @thresholds)
}

// Each test is under its own tray's name, and the turned trays' tests say that they're suspected.
spec fn Search.is_told_by(self, tests: Map<Text, TrayTest>) -> Bool {
  (every tray, tested in tests { tested.tray == tray and tested.follows(@thresholds) })
    and every tray in @turned { tests.get(tray) is some(tested) and tested.is_suspected }
}

fn offspring_of(batch: Batch) -> List<List<SampleId>> {
  var offspring = List.filled(batch.samples.size, List<SampleId>())
  for id, sample in batch.samples {
    parents = sample.parents else continue
    offspring[parents.mother].push(id)
    offspring[parents.father].push(id)
  }

  offspring
}

fn Search.assume_if_suspected(edit self, tray: Str) -> TrayTest {
  claim result.tray == tray and result.follows(@thresholds)
  claim identical(@batch, old @batch) and @thresholds == old @thresholds
  claim every name: Text {
    @turned.has(name) == ((old @turned).has(name) or (name == tray and result.is_suspected))
  }

  claim if (old self).is_consistent() { @is_consistent() }

  best = @best_turn(tray)
  if best.is_suspected {
    @turned.add(tray)
    for id, label in @moves_of(tray, best.turn) { @moves[id] = label }
  }

  best
}

fn Search.best_turn(self, tray: Str) -> TrayTest {
  claim result.tray == tray and result.follows(@thresholds)
  claim if @is_untroubled() { not result.is_suspected }

  tests = Turn.all.filter(turn => @batch.tray_size.allows(turn)).map(turn => @try_turn(tray, turn))
  tests.min_by(one => (not one.is_suspected, -one.gain())) else panic("any tray allows a half turn")
}

fn Search.try_turn(self, tray: Str, turn: Turn) -> TrayTest {
  claim result.tray == tray and result.follows(@thresholds)
  claim if @is_untroubled() { not result.is_suspected }

  trial = @moves_of(tray, turn)
  var affected = Set.of(trial.keys())
  for id, _ in trial { affected.extend(@offspring[id]) }

  identities = identities_of(trial)
  var outcome = TrayTest { tray, turn }
  for id in affected {
    before = @fit(id, Map()) else continue
    after = @fit_with_turn(id, before, trial, identities) else continue
    outcome.compared += 1
    if is_telling(before, after, trial, id, @batch.samples[id]) { outcome.add(before, after) }
  }

  outcome.is_suspected = outcome.explains_trouble(@thresholds)
  outcome
}

fn Search.fit_with_turn(
  self,
  id: SampleId,
  before: Fit,
  trial: Moves,
  identities: Identities,
) -> Fit? {
  parents = @batch.samples[id].parents else panic("only a seedling has a fit")

  // Readings that confirm a seedling can't have come from a well that the turn left empty.
  labels = [id, parents.mother, parents.father]
  if before == :confirmed and labels.any(label => trial.has(label) and not identities.has(label)) {
    return :ruled_out
  }

  after = try @fit(id, trial)
  if not @has_sibling_for_parent(id, parents, trial, identities) { return after }

  // Readings that mismatch under their own label aren't mended by such a parent.
  as_labeled = if trial.get(id) is some(some(label)) {
    @fit(label, Map()) else before
  } else {
    before
  }

  if as_labeled is :ruled_out | :conflicting and Int(as_labeled) < Int(after) {
    as_labeled
  } else {
    after
  }
}

// A hybrid fits as the father of its siblings, or as their selfed mother, which would let a turn
// explain away a wrong father. The father's place is only believable if the readings that are
// labeled as his then fit the seedling that they're given to.
fn Search.has_sibling_for_parent(
  self,
  id: SampleId,
  parents: Parents,
  trial: Moves,
  identities: Identities,
) -> Bool {
  if @takes_own_seedlings_label(parents.mother, trial)
      and @verdict(id, trial) == :self_pollination {
    return true
  }

  @takes_own_seedlings_label(parents.father, trial)
    and identities.get(parents.father) is some(displaced)
    and @verdict(displaced, trial) is some(:mix_up(_) | :undecided(:stray_or_mix_up))
}

fn Search.takes_own_seedlings_label(self, parent: SampleId, trial: Moves) -> Bool {
  trial.get(parent) is some(some(label))
    and @batch.samples[label].parents is some(two)
    and (two.mother == parent or two.father == parent)
}

// Whether a seedling's two fits say anything about the turn.
fn is_telling(before: Fit, after: Fit, trial: Moves, id: SampleId, sample: Sample) -> Bool {
  if before == :confirmed or after == :confirmed { return true }

  // A seedling elsewhere may be on another turned tray.
  if not trial.has(id) { return false }

  // Two hybrids in the parents' place would fit any of their siblings. So a turn that moves a
  // seedling's parent gets no credit for anything short of confirming it.
  Int(after) <= Int(before) or not moves_a_parent(trial, sample)
}

fn TrayTest.add(edit self, before: Fit, after: Fit) {
  if Int(after) > Int(before) { @better += 1 }
  if Int(after) < Int(before) { @worse += 1 }
  if Int(after) > Int(before) or before is :ruled_out | :conflicting { @troubled += 1 }
}

// Turning a correctly placed tray also mends a few seedlings by chance, but breaks as many.
fn TrayTest.gain(self) -> Int { @better - @worse }

fn TrayTest.explains_trouble(self, thresholds: Thresholds) -> Bool {
  @gain() >= thresholds.min_samples
    and @gain() * 10_000 >= @troubled * thresholds.min_explained_by_turn.units
}

fn Search.moves_of(self, tray: Str, turn: Turn) -> Moves {
  claim every id: SampleId { result.has(id) == is_turned_with(@batch, id, tray) }

  layout = @batch.trays.get(tray) else panic("the tray's name came from the batch")
  var moves = Moves()
  for well, id in layout {
    invariant every other: SampleId {
      moves.has(other) == any place, holder in layout {
        holder == other and not _rest.has(place) and not @batch.tray_size.is_middle(place)
      }
    }

    destination = @batch.tray_size.moved(well, turn)
    if destination != well { moves[id] = layout.get(destination) }
  }

  moves
}

// From worst to best. A parent that has its own seedling's readings makes a family unclear, with
// no mismatch at all, so the test has to see that step too.
type Fit = ruled_out | conflicting | unclear | confirmed

// Returns none if the sample isn't a seedling, or has too few readings to judge.
fn Search.fit(self, id: SampleId, trial: Moves) -> Fit? {
  claim if trial.is_empty() and @is_untroubled() { result is none | some(:confirmed) }

  fit_of(try @verdict(id, trial))
}

fn Search.verdict(self, id: SampleId, trial: Moves) -> Verdict? {
  claim if trial.is_empty() and @is_untroubled() {
    result is none | some(:true_cross | :self_pollination)
  }

  parents = try @batch.samples[id].parents
  trio = @batch.trio(try @label(id, trial), Parents {
    mother: try @label(parents.mother, trial),
    father: try @label(parents.father, trial),
  })

  evidence = trio.evidence(@markers)
  proof laws.each_verdict_is_due(evidence, @thresholds)
  judge(evidence, @thresholds)
}

fn Search.label(self, id: SampleId, trial: Moves) -> SampleId? {
  if trial.get(id) is some(label) { return label }
  if @moves.get(id) is some(label) { label } else { id }
}

table fit_of(verdict: Verdict) -> Fit? {
  :true_cross or :self_pollination    => :confirmed
  :undecided(:too_few_distinguishing) => :unclear
  :undecided(:conflicting_markers)    => :conflicting
  :stray_pollen or :mix_up(_) or :undecided(:stray_or_mix_up) => :ruled_out
  _                                   => none
}
