// Finds the markers that are too unreliable to judge seedlings by.
import ./batch { Batch, Sample, SampleId }
import ./evidence { Marker, Tally, Trio }
import ./genotype { Reading }
import ./laws { held_origins }
import ./thresholds { Percent, Thresholds, share_of }
import ./verdict { is_decisive, likeliest_origins, Origins }

// `tally` has the failures out of the samples that it was run on, or the mismatches out of the
// seedlings that it was compared in.
pub data DroppedMarker { marker: Text, flaw: Flaw, tally: Tally }
pub type Flaw = often_fails | often_mismatches

// Each of a batch's markers is either used or dropped.
pub type Panel { pub readonly used: List<Marker>, pub readonly dropped: List<DroppedMarker> = [] }
  // No marker can count twice toward a threshold.
  claim every i in 0..@used.size {
    every j in 0..i { @used[j] < @used[i] }
  }

// Each of the batch's markers is in use or reported as dropped, and never both.
pub spec fn Panel.accounts_for(self, batch: Batch) -> Bool {
  @used.size + @dropped.size == batch.marker_names.size
    and (every marker in @used { marker < batch.marker_names.size })
    and every marker in 0..batch.marker_names.size {
      @used.has(marker) != any one in @dropped { one.marker == batch.marker_names[marker] }
    }
}

internal fn Panel.new(batch: Batch) -> Panel {
  claim result.accounts_for(batch) and result.dropped.is_empty()

  Panel { used: List.filled_by(batch.marker_names.size, marker => Marker(marker)) }
}

internal fn Panel.drop_failing(edit self, batch: Batch, thresholds: Thresholds) {
  proved require @accounts_for(batch)
  claim @accounts_for(batch)
  claim every marker in old @used {
    @used.has(marker) != fails_too_often(batch, marker, thresholds)
  }

  claim every one in @dropped {
    (old @dropped).has(one) or one.failed_often(batch, thresholds)
  }

  @drop(batch, :often_fails, count_failures(batch), thresholds)
}

fn count_failures(batch: Batch) -> List<Tally> {
  claim result.size == batch.marker_names.size
  claim every marker, tally in result { counts_failures(tally, batch.samples, marker) }

  var failures = List.filled(batch.marker_names.size, Tally {})
  for done, sample in batch.samples {
    invariant every m, tally in failures { counts_failures(tally, batch.samples[..done], m) }

    if is_poor_sample(sample.readings) { continue }
    for marker, reading in sample.readings {
      invariant every m, tally in failures {
        counts_failures(tally, batch.samples[..done + Int(m < marker)], m)
      }

      if reading != :not_run { failures[marker].add(reading == :failed) }
    }
  }

  failures
}

// A sample that failed at most of its markers had bad DNA, which is no fault of theirs.
fn is_poor_sample(readings: [Reading]) -> Bool {
  readings.count(reading => reading == :failed) > readings.count(reading => reading is :called(_))
}

// Drops the markers that keep contradicting what the rest of the panel says of these seedlings.
internal fn Panel.drop_mismatching(
  edit self,
  batch: Batch,
  seedlings: [SampleId],
  thresholds: Thresholds,
) {
  proved require @accounts_for(batch) and is_selection(seedlings, batch.samples.size)
  claim @accounts_for(batch)
  claim every marker in old @used {
    @used.has(marker) != mismatches_too_often(batch, seedlings, old @used, marker, thresholds)
  }

  claim if (old self).is_fair(batch, thresholds) { @is_fair(batch, thresholds) }
  claim if @used.size == old @used.size { @used == old @used }

  mismatches = count_mismatches(batch, seedlings, @used, thresholds)
  prove every marker in @used { is_within_readings(mismatches[marker], batch, marker) } by {
    only_readings_are_counted(mismatches[marker], batch, seedlings, @used, marker, thresholds)
  }

  @drop(batch, :often_mismatches, mismatches, thresholds)
}

// Each seedling is held to its own likeliest origin and not to its pedigree. Otherwise a batch with
// many selfs or strays would lose the very markers that expose them.
fn count_mismatches(
  batch: Batch,
  seedlings: [SampleId],
  markers: [Marker],
  thresholds: Thresholds,
) -> List<Tally> {
  proved require every i in 0..markers.size {
    every j in 0..i { markers[j] < markers[i] }
  }

  proved require every marker in markers { marker < batch.marker_names.size }
  claim result.size == batch.marker_names.size
  claim every marker in markers {
    counts_mismatches(result[marker], batch, seedlings, markers, marker, thresholds)
  }

  var mismatches = List.filled(batch.marker_names.size, Tally {})
  for done, id in seedlings {
    invariant mismatches.size == batch.marker_names.size
    invariant every m in markers {
      counts_mismatches(mismatches[m], batch, seedlings[..done], markers, m, thresholds)
    }

    parents = batch.samples[id].parents else continue
    trio = batch.trio(id, parents)
    evidence = trio.evidence(markers)
    origins = likeliest_origins(evidence, thresholds)
    prove origins == held_origins(trio, markers, thresholds)
    if evidence.against_cross.out_of < thresholds.min_markers or origins.is_empty() { continue }
    spec before = mismatches
    for at, marker in markers {
      invariant mismatches.size == batch.marker_names.size
      invariant every i, m in markers {
        mismatches[m].out_of == before[m].out_of + Int(i < at and trio.has_all(m))
          and mismatches[m].count == before[m].count + Int(i < at and contradicts(trio, m, origins))
      }

      if origins.explain(trio, marker) is some(fits) { mismatches[marker].add(not fits) }
    }
  }

  mismatches
}

// Returns the fathers whose seedlings are better explained by another plant's pollen than by faulty
// markers. Such a plant may show at only a few markers in each seedling, but at many in the family.
internal fn Panel.doubtful_fathers(
  self,
  batch: Batch,
  seedlings: [SampleId],
  thresholds: Thresholds,
) -> Set<SampleId> {
  proved require @accounts_for(batch)

  var families = Map<SampleId, List<SampleId>>()
  for id in seedlings {
    parents = batch.samples[id].parents else continue
    evidence = batch.trio(id, parents).evidence(@used)
    if is_decisive(evidence.against_mother, thresholds) { continue }
    families.get_or_insert(parents.father, []).push(id)
  }

  var doubtful = Set<SampleId>()
  for father, family in families {
    mismatches = count_mismatches(batch, family, @used, thresholds)

    // A faulty marker would contradict the mothers too, in a tenth of its mismatches at the least.
    in_pollen = @used.count(
      marker => is_unreliable(:often_mismatches, mismatches[marker], thresholds)
        and family.count(id => contradicts_mother(batch, id, marker)) * 10
          < mismatches[marker].count
    )
    if is_decisive(Tally { count: in_pollen, out_of: @used.size }, thresholds) {
      doubtful.add(father)
    }
  }

  doubtful
}

fn contradicts_mother(batch: Batch, id: SampleId, marker: Marker) -> Bool {
  parents = batch.samples[id].parents else panic("a family has only seedlings")
  batch.trio(id, parents).evidence([marker]).against_mother.count > 0
}

fn Panel.drop(edit self, batch: Batch, flaw: Flaw, tallies: [Tally], thresholds: Thresholds) {
  proved require @accounts_for(batch) and tallies.size == batch.marker_names.size
  claim @accounts_for(batch)
  claim @used == (old @used).filter(marker => not is_unreliable(flaw, tallies[marker], thresholds))
  claim every one in @dropped {
    (old @dropped).has(one) or any m in old @used {
      one.marker == batch.marker_names[m]
        and one.flaw == flaw
        and one.tally == tallies[m]
        and is_unreliable(flaw, one.tally, thresholds)
    }
  }

  for done, marker in @used {
    invariant @dropped.size
      == old @dropped.size + @used[..done].count(m => is_unreliable(flaw, tallies[m], thresholds))
    invariant every m in 0..batch.marker_names.size {
      (any one in @dropped { one.marker == batch.marker_names[m] })
        == (not @used.has(m)
          or (@used[..done].has(m) and is_unreliable(flaw, tallies[m], thresholds)))
    }

    tally = tallies[marker]
    if is_unreliable(flaw, tally, thresholds) {
      @dropped.push(DroppedMarker { marker: batch.marker_names[marker], flaw, tally })
    }
  }

  @used.retain(marker => not is_unreliable(flaw, tallies[marker], thresholds))
}

fn is_unreliable(flaw: Flaw, tally: Tally, thresholds: Thresholds) -> Bool {
  limit = match flaw {
    :often_fails => thresholds.max_marker_failures
    :often_mismatches => thresholds.max_marker_mismatches
  }

  tally.count >= thresholds.min_samples and tally.count > share_of(tally.out_of, limit)
}

// No marker that fails too often is in use, and each one that's dropped is dropped for cause.
pub spec fn Panel.is_fair(self, batch: Batch, thresholds: Thresholds) -> Bool {
  (every marker in @used { not fails_too_often(batch, marker, thresholds) })
    and every one in @dropped {
      one.failed_often(batch, thresholds) or one.mismatched_often(batch, thresholds)
    }
}

pub spec fn DroppedMarker.failed_often(self, batch: Batch, thresholds: Thresholds) -> Bool {
  @flaw == :often_fails
    and is_too_often(@tally.count, @tally.out_of, thresholds.max_marker_failures, thresholds)
    and any marker, name in batch.marker_names {
      name == @marker and counts_failures(@tally, batch.samples, marker)
    }
}

pub spec fn DroppedMarker.mismatched_often(self, batch: Batch, thresholds: Thresholds) -> Bool {
  @flaw == :often_mismatches
    and is_too_often(@tally.count, @tally.out_of, thresholds.max_marker_mismatches, thresholds)
    and any marker, name in batch.marker_names {
      name == @marker and is_within_readings(@tally, batch, marker)
    }
}

// Whichever seedlings were left out, no missing reading can have swelled either count.
spec fn is_within_readings(tally: Tally, batch: Batch, marker: Marker) -> Bool {
  all = range_list(0, batch.samples.size)
  tally.out_of <= all.count(id => is_read_at(batch, id, marker))
    and tally.count <= all.count(id => could_mismatch_at(batch, id, marker))
}

spec fn is_read_at(batch: Batch, id: Int, marker: Marker) -> Bool {
  batch.stated_trio(id) is some(trio) and trio.has_all(marker)
}

spec fn could_mismatch_at(batch: Batch, id: Int, marker: Marker) -> Bool {
  batch.stated_trio(id) is some(trio)
    and trio.has_all(marker)
    and not (trio.fits_cross(marker) and trio.fits_self(marker))
}

// When a marker is to be dropped, in terms of the readings, for the claims.
pub spec fn fails_too_often(batch: Batch, marker: Int, thresholds: Thresholds) -> Bool {
  failures = batch.samples.count(sample => failed_at(sample, marker))
  runs = batch.samples.count(sample => was_run_at(sample, marker))
  is_too_often(failures, runs, thresholds.max_marker_failures, thresholds)
}

spec fn counts_failures(tally: Tally, samples: [Sample], marker: Int) -> Bool {
  tally.count == samples.count(sample => failed_at(sample, marker))
    and tally.out_of == samples.count(sample => was_run_at(sample, marker))
}

spec fn was_run_at(sample: Sample, marker: Int) -> Bool {
  sample.readings.get(marker) is some(:failed | :called(_))
    and sample.readings.count(one => one == :failed)
      <= sample.readings.count(one => one is :called(_))
}

spec fn failed_at(sample: Sample, marker: Int) -> Bool {
  was_run_at(sample, marker) and sample.readings.get(marker) is some(:failed)
}

pub spec fn mismatches_too_often(
  batch: Batch,
  seedlings: [SampleId],
  markers: [Marker],
  marker: Marker,
  thresholds: Thresholds,
) -> Bool {
  mismatches = seedlings.count(id => mismatches_at(batch, id, markers, marker, thresholds))
  compared = seedlings.count(id => is_compared_at(batch, id, markers, marker, thresholds))
  is_too_often(mismatches, compared, thresholds.max_marker_mismatches, thresholds)
}

spec fn counts_mismatches(
  tally: Tally,
  batch: Batch,
  seedlings: [SampleId],
  markers: [Marker],
  marker: Marker,
  thresholds: Thresholds,
) -> Bool {
  tally.count == seedlings.count(id => mismatches_at(batch, id, markers, marker, thresholds))
    and tally.out_of
      == seedlings.count(id => is_compared_at(batch, id, markers, marker, thresholds))
}

// A seedling only speaks for or against a marker that was read in it and in both of its parents.
spec fn is_compared_at(
  batch: Batch,
  id: SampleId,
  markers: [Marker],
  marker: Marker,
  thresholds: Thresholds,
) -> Bool {
  trio = batch.stated_trio(id) else return false
  origins = held_origins(trio, markers, thresholds)
  trio.has_all(marker)
    and markers.count(m => trio.has_all(m)) >= thresholds.min_markers
    and (origins.cross or origins.selfing)
}

spec fn mismatches_at(
  batch: Batch,
  id: SampleId,
  markers: [Marker],
  marker: Marker,
  thresholds: Thresholds,
) -> Bool {
  trio = batch.stated_trio(id) else return false
  is_compared_at(batch, id, markers, marker, thresholds)
    and contradicts(trio, marker, held_origins(trio, markers, thresholds))
}

spec fn contradicts(trio: Trio, marker: Marker, origins: Origins) -> Bool {
  trio.has_all(marker)
    and not (origins.cross and trio.fits_cross(marker))
    and not (origins.selfing and trio.fits_self(marker))
}

spec fn is_too_often(count: Int, out_of: Int, limit: Percent, thresholds: Thresholds) -> Bool {
  count >= thresholds.min_samples and count * 10_000 > out_of * limit.units
}

// Some of the positions below `size`, in order, and so with none twice.
pub spec fn is_selection(positions: [Int], size: Int) -> Bool {
  every i, position in positions {
    0 <= position < size and every j in 0..i { positions[j] < position }
  }
}

proof fn only_readings_are_counted(
  tally: Tally,
  batch: Batch,
  seedlings: [SampleId],
  markers: [Marker],
  marker: Marker,
  thresholds: Thresholds,
) {
  require is_selection(seedlings, batch.samples.size)
  require counts_mismatches(tally, batch, seedlings, markers, marker, thresholds)

  claim is_within_readings(tally, batch, marker)

  prove tally.out_of <= seedlings.count(id => is_read_at(batch, id, marker))
  prove tally.count <= seedlings.count(id => could_mismatch_at(batch, id, marker))

  some_count_no_more_than_all(seedlings, batch.samples.size, id => is_read_at(batch, id, marker))
  some_count_no_more_than_all(
    seedlings,
    batch.samples.size,
    id => could_mismatch_at(batch, id, marker),
  )
}

proof fn some_count_no_more_than_all(positions: [Int], size: Int, test: fn(Int) -> Bool) {
  require is_selection(positions, size), size >= 0

  claim positions.count(test) <= range_list(0, size).count(test)

  if positions.last() is some(last) {
    some_count_no_more_than_all(positions[..positions.size - 1], last, test)
  }
}
