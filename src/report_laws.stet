// What is proved about the findings in a report. `check` claims these.
import ./alternatives { Cross, is_another_origin }
import ./batch { Batch, Parents, SampleId }
import ./check { Finding }
import ./evidence { Evidence, Marker, Tally }
import ./laws
import ./rotation { Moves }
import ./thresholds { Thresholds }

pub spec fn are_sound(
  findings: [Finding],
  batch: Batch,
  markers: [Marker],
  moves: Moves,
  thresholds: Thresholds,
) -> Bool {
  findings.size == batch.samples.size and every id in 0..batch.samples.size {
    is_sound(findings[id], batch, id, markers, moves, thresholds)
  }
}

// A finding is under its sample's own label, has that sample's own counts, and has the verdict that
// those call for, unless a suspected rotation touches it or its own seedlings rule it out.
pub spec fn is_sound(
  finding: Finding,
  batch: Batch,
  id: SampleId,
  markers: [Marker],
  moves: Moves,
  thresholds: Thresholds,
) -> Bool {
  sample = batch.samples.get(id) else return false
  finding.sample == sample.name
    and finding.markers_read == markers.count(m => sample.readings.get(m) is some(:called(_)))
    and has_own_counts(finding, batch, id, markers)
    and has_right_verdict(finding, batch, id, markers, moves, thresholds)
    and has_sound_follow_up(finding, batch, id, markers, thresholds)
    and every cross in finding.also_fits {
      is_believable(cross, batch, id, markers, moves, thresholds)
    }
}

spec fn has_own_counts(finding: Finding, batch: Batch, id: SampleId, markers: [Marker]) -> Bool {
  if batch.samples.get(id)?.parents is none { return finding.evidence is none }
  batch.stated_trio(id) is some(trio)
    and finding.evidence is some(evidence)
    and trio.is_counted_by(evidence, markers)
}

spec fn has_right_verdict(
  finding: Finding,
  batch: Batch,
  id: SampleId,
  markers: [Marker],
  moves: Moves,
  thresholds: Thresholds,
) -> Bool {
  verdict = finding.verdict
  if verdict == :mix_up(:not_mother_of_seedlings) { return true }  // See `judges_mothers`.
  if moves.has(id) { return verdict == :mix_up(:rotated_tray) }

  parents = batch.samples.get(id)?.parents else return verdict is :parent | :no_pedigree
  if moves.has(parents.mother) or moves.has(parents.father) {
    return verdict == :undecided(:parent_on_rotated_tray)
  }

  trio = batch.stated_trio(id) else return false
  evidence = finding.evidence else return false
  laws.is_fair(verdict, trio, markers, thresholds)
    and (laws.is_due(verdict, evidence, thresholds)
      or is_from_another_cross(finding, evidence, thresholds))
}

// Markers are named for a seedling just when its own readings leave it undecided.
spec fn has_sound_follow_up(
  finding: Finding,
  batch: Batch,
  id: SampleId,
  markers: [Marker],
  thresholds: Thresholds,
) -> Bool {
  needs_one = finding.verdict is :undecided(doubt) and doubt != :parent_on_rotated_tray
  plan = finding.follow_up else return not needs_one
  needs_one
    and batch.stated_trio(id) is some(trio)
    and plan.is_sound(trio, markers, batch.marker_names, thresholds)
}

// Both of its stated origins are ruled out, its mother isn't, and some other cross fits.
spec fn is_from_another_cross(
  finding: Finding,
  evidence: Evidence,
  thresholds: Thresholds,
) -> Bool {
  finding.verdict == :mix_up(:fits_another_cross)
    and laws.shows_neither(evidence, thresholds)
    and not laws.shows_wrong_mother(evidence, thresholds)
    and not finding.also_fits.is_empty()
}

// The seedling would pass as a true cross of these two plants, and no suspected turn moved either.
spec fn is_believable(
  cross: Cross,
  batch: Batch,
  id: SampleId,
  markers: [Marker],
  moves: Moves,
  thresholds: Thresholds,
) -> Bool {
  any parents: Parents {
    is_another_origin(cross, parents, batch, id, markers, thresholds)
      and not moves.has(parents.mother)
      and not moves.has(parents.father)
  }
}

// A sample is suspected on its seedlings' word just when they rule it out as their mother.
pub spec fn judges_mothers(
  findings: [Finding],
  batch: Batch,
  moves: Moves,
  thresholds: Thresholds,
) -> Bool {
  every id, finding in findings {
    (finding.verdict == :mix_up(:not_mother_of_seedlings))
      == is_disowned(id, counts_in(findings), batch, moves, thresholds)
  }
}

pub spec fn counts_in(findings: [Finding]) -> [Evidence?] {
  findings.map(finding => finding.evidence)
}

// Enough of her seedlings rule her out, and they're over half of those that could have, and none
// vouches for her.
pub spec fn is_disowned(
  id: Int,
  counts: [Evidence?],
  batch: Batch,
  moves: Moves,
  thresholds: Thresholds,
) -> Bool {
  all = range_list(0, counts.size)
  compared =
    all.count(child => could_speak_against(id, child, counts[child], batch, moves, thresholds))
  against = all.count(child => speaks_against(id, child, counts[child], batch, moves, thresholds))
  vouching = all.count(child => vouches_for(id, child, counts[child], batch, moves, thresholds))
  against >= thresholds.min_samples and against * 2 > compared and vouching == 0
}

pub spec fn could_speak_against(
  id: Int,
  child: Int,
  counts: Evidence?,
  batch: Batch,
  moves: Moves,
  thresholds: Thresholds,
) -> Bool {
  evidence = counts else return false
  is_clear_of(moves, batch, child)
    and is_mother(batch, id, child)
    and evidence.against_mother.out_of >= thresholds.min_markers
}

pub spec fn speaks_against(
  id: Int,
  child: Int,
  counts: Evidence?,
  batch: Batch,
  moves: Moves,
  thresholds: Thresholds,
) -> Bool {
  evidence = counts else return false
  is_clear_of(moves, batch, child)
    and is_mother(batch, id, child)
    and laws.shows_wrong_mother(evidence, thresholds)
}

pub spec fn vouches_for(
  id: Int,
  child: Int,
  counts: Evidence?,
  batch: Batch,
  moves: Moves,
  thresholds: Thresholds,
) -> Bool {
  evidence = counts else return false
  is_cross = laws.shows_cross(evidence, thresholds)
  is_clear_of(moves, batch, child)
    and ((is_mother(batch, id, child) and (is_cross or laws.shows_self(evidence, thresholds)))
      or (is_father(batch, id, child) and is_cross))
}

// No suspected rotation moved this seedling or either of its parents.
spec fn is_clear_of(moves: Moves, batch: Batch, child: Int) -> Bool {
  0 <= child < batch.samples.size
    and batch.samples[child].parents is some(parents)
    and not (moves.has(child) or moves.has(parents.mother) or moves.has(parents.father))
}

// Each parent's tally agrees with its seedlings' own lines in the report.
pub spec fn counts_offspring(findings: [Finding], batch: Batch) -> Bool {
  every id, finding in findings { is_offspring_tally(finding.offspring, id, findings, batch) }
}

pub spec fn is_offspring_tally(tally: Tally, id: Int, findings: [Finding], batch: Batch) -> Bool {
  all = range_list(0, findings.size)
  tally.out_of == all.count(child => is_parent(batch, id, child))
    and tally.count
      == all.count(child => is_parent(batch, id, child) and findings[child].verdict == :true_cross)
}

pub spec fn is_parent(batch: Batch, id: Int, child: Int) -> Bool {
  is_mother(batch, id, child) or is_father(batch, id, child)
}

pub spec fn is_mother(batch: Batch, id: Int, child: Int) -> Bool {
  batch.samples.get(child)?.parents is some(parents) and parents.mother == id
}

spec fn is_father(batch: Batch, id: Int, child: Int) -> Bool {
  batch.samples.get(child)?.parents is some(parents) and parents.father == id
}

// Until the parents are reviewed, a seedling's verdict says what its counts say of its parents.
pub proof fn verdicts_follow_counts(
  id: Int,
  findings: [Finding],
  batch: Batch,
  markers: [Marker],
  moves: Moves,
  thresholds: Thresholds,
) {
  require are_sound(findings, batch, markers, moves, thresholds)
  require every finding in findings { finding.verdict != :mix_up(:not_mother_of_seedlings) }

  claim every child, finding in findings {
    speaks_against(id, child, finding.evidence, batch, moves, thresholds)
        == (is_mother(batch, id, child) and finding.verdict == :mix_up(:not_from_mother))
      and vouches_for(id, child, finding.evidence, batch, moves, thresholds)
        == ((is_parent(batch, id, child) and finding.verdict == :true_cross)
          or (is_mother(batch, id, child) and finding.verdict == :self_pollination))
  }
}
