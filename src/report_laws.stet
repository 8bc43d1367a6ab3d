// What is proved about the findings in a report. `check` claims these.
import ./alternatives { Cross, is_another_origin }
import ./batch { Batch, Parents, SampleId }
import ./check { Finding }
import ./evidence { Evidence, Marker, Trio }
import ./laws
import ./rotation { Moves }
import ./thresholds { Thresholds }

pub spec fn are_sound(
  findings: [Finding],
  batch: Batch,
  markers: [Marker],
  moves: Moves,
  thresholds: Thresholds,
) -> Bool {
  findings.size == batch.samples.size and every id in 0..batch.samples.size {
    is_sound(findings[id], batch, id, markers, moves, thresholds)
  }
}

// A finding is under its sample's own label, has that sample's own counts, and has the verdict that
// those call for, unless a suspected rotation touches it or its own seedlings rule it out.
pub spec fn is_sound(
  finding: Finding,
  batch: Batch,
  id: SampleId,
  markers: [Marker],
  moves: Moves,
  thresholds: Thresholds,
) -> Bool {
  sample = batch.samples.get(id) else return false
  finding.sample == sample.name
    and finding.markers_read == markers.count(m => sample.readings.get(m) is some(:called(_)))
    and has_own_counts(finding, batch, id, markers)
    and has_right_verdict(finding, batch, id, markers, moves, thresholds)
    and every cross in finding.also_fits {
      is_believable(cross, batch, id, markers, moves, thresholds)
    }
}

spec fn has_own_counts(finding: Finding, batch: Batch, id: SampleId, markers: [Marker]) -> Bool {
  if batch.samples.get(id)?.parents is none { return finding.evidence is none }
  batch.stated_trio(id) is some(trio)
    and finding.evidence is some(evidence)
    and trio.is_counted_by(evidence, markers)
}

spec fn has_right_verdict(
  finding: Finding,
  batch: Batch,
  id: SampleId,
  markers: [Marker],
  moves: Moves,
  thresholds: Thresholds,
) -> Bool {
  verdict = finding.verdict
  if verdict == :mix_up(:not_mother_of_seedlings) { return true }
  if moves.has(id) { return verdict == :mix_up(:rotated_tray) }

  parents = batch.samples.get(id)?.parents else return verdict is :parent | :no_pedigree
  if moves.has(parents.mother) or moves.has(parents.father) {
    return verdict == :undecided(:parent_on_rotated_tray)
  }

  trio = batch.stated_trio(id) else return false
  evidence = finding.evidence else return false
  laws.is_fair(verdict, trio, markers, thresholds)
    and (laws.is_due(verdict, evidence, thresholds)
      or is_from_another_cross(finding, evidence, thresholds))
}

// Both of its stated origins are ruled out, its mother isn't, and some other cross fits.
spec fn is_from_another_cross(
  finding: Finding,
  evidence: Evidence,
  thresholds: Thresholds,
) -> Bool {
  finding.verdict == :mix_up(:fits_another_cross)
    and laws.shows_neither(evidence, thresholds)
    and not laws.shows_wrong_mother(evidence, thresholds)
    and not finding.also_fits.is_empty()
}

// The seedling would pass as a true cross of these two plants, and no suspected turn moved either.
spec fn is_believable(
  cross: Cross,
  batch: Batch,
  id: SampleId,
  markers: [Marker],
  moves: Moves,
  thresholds: Thresholds,
) -> Bool {
  any parents: Parents {
    is_another_origin(cross, parents, batch, id, markers, thresholds)
      and not moves.has(parents.mother)
      and not moves.has(parents.father)
  }
}
