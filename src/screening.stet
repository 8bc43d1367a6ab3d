// Finds the markers that are too unreliable to judge seedlings by.
import ./batch { Batch, SampleId }
import ./evidence { Marker, Tally, Trio }
import ./genotype { Reading }
import ./thresholds { Thresholds, share_of }
import ./verdict { likeliest_origins, Origins }

// `tally` has the failures out of the samples that it was run on, or the mismatches out of the
// seedlings that it was compared in.
pub data DroppedMarker { marker: Text, flaw: Flaw, tally: Tally }
pub type Flaw = often_fails | often_mismatches

// Each of a batch's markers is either used or dropped.
pub type Panel { pub readonly used: List<Marker>, pub readonly dropped: List<DroppedMarker> = [] }
  // No marker can count twice toward a threshold.
  claim every i in 0..@used.size {
    every j in 0..i { @used[j] < @used[i] }
  }

// Each of the batch's markers is in use or reported as dropped, and never both.
pub spec fn Panel.accounts_for(self, batch: Batch) -> Bool {
  @used.size + @dropped.size == batch.marker_names.size
    and (every marker in @used { marker < batch.marker_names.size })
    and every marker in 0..batch.marker_names.size {
      @used.has(marker) != any one in @dropped { one.marker == batch.marker_names[marker] }
    }
}

pub fn Panel.new(batch: Batch) -> Panel {
  claim result.accounts_for(batch) and result.dropped.is_empty()

  Panel { used: List.filled_by(batch.marker_names.size, marker => Marker(marker)) }
}

pub fn Panel.drop_failing(edit self, batch: Batch, thresholds: Thresholds) {
  proved require @accounts_for(batch)
  claim @accounts_for(batch)

  var failures = List.filled(batch.marker_names.size, Tally {})
  for sample in batch.samples {
    if is_poor_sample(sample.readings) { continue }
    for marker, reading in sample.readings {
      if reading != :not_run { failures[marker].add(reading == :failed) }
    }
  }

  @drop(batch, :often_fails, failures, thresholds)
}

// A sample that failed at most of its markers had bad DNA, which is no fault of theirs.
fn is_poor_sample(readings: [Reading]) -> Bool {
  readings.count(reading => reading == :failed) > readings.count(reading => reading is :called(_))
}

// Drops the markers that keep contradicting what the rest of the panel says of these seedlings.
// Each seedling is held to its own likeliest origin and not to its pedigree. Otherwise a batch with
// many selfs or strays would lose the very markers that expose them.
pub fn Panel.drop_mismatching(
  edit self,
  batch: Batch,
  seedlings: [SampleId],
  thresholds: Thresholds,
) {
  proved require @accounts_for(batch)
  claim @accounts_for(batch)

  var mismatches = List.filled(batch.marker_names.size, Tally {})
  for id in seedlings {
    parents = batch.samples[id].parents else continue
    trio = batch.trio(id, parents)
    evidence = trio.evidence(@used)
    origins = likeliest_origins(evidence, thresholds)
    if evidence.against_cross.out_of < thresholds.min_markers or origins.is_empty() { continue }
    for marker in @used {
      if origins.explain(trio, marker) is some(fits) { mismatches[marker].add(not fits) }
    }
  }

  @drop(batch, :often_mismatches, mismatches, thresholds)
}

fn Panel.drop(edit self, batch: Batch, flaw: Flaw, tallies: [Tally], thresholds: Thresholds) {
  proved require @accounts_for(batch) and tallies.size == batch.marker_names.size
  claim @accounts_for(batch)

  for done, marker in @used {
    invariant @dropped.size
      == old @dropped.size + @used[..done].count(m => is_unreliable(flaw, tallies[m], thresholds))
    invariant every m in 0..batch.marker_names.size {
      (any one in @dropped { one.marker == batch.marker_names[m] })
        == (not @used.has(m)
          or (@used[..done].has(m) and is_unreliable(flaw, tallies[m], thresholds)))
    }

    tally = tallies[marker]
    if is_unreliable(flaw, tally, thresholds) {
      @dropped.push(DroppedMarker { marker: batch.marker_names[marker], flaw, tally })
    }
  }

  @used.retain(marker => not is_unreliable(flaw, tallies[marker], thresholds))
}

fn is_unreliable(flaw: Flaw, tally: Tally, thresholds: Thresholds) -> Bool {
  limit = match flaw {
    :often_fails => thresholds.max_marker_failures
    :often_mismatches => thresholds.max_marker_mismatches
  }

  tally.count >= thresholds.min_samples and tally.count > share_of(tally.out_of, limit)
}
