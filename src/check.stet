// The library's entry point, which gives every sample in a batch its verdict.
import ./alternatives { Alternatives, Cross }
import ./batch { Batch, SampleId }
import ./evidence { Evidence, Marker, Tally }
import ./follow_up { FollowUp, plan_follow_up }
import ./rotation { Rotations, TrayTest, find_rotations, moves_a_parent }
import ./screening { Panel }
import ./thresholds { Thresholds }
import ./verdict { Verdict, judge }

pub data Report {
  // One finding for each sample, in the batch's order.
  findings: List<Finding>,
  panel: Panel,
  trays: List<TrayTest>,
}

pub data Finding {
  sample: Text,
  verdict: Verdict,
  // How many of the markers in use were read in this sample.
  markers_read: Int,
  // How the sample compares with its stated parents, if it has any.
  evidence: Evidence? = none,
  // Its true crosses, out of the seedlings that name it as a parent.
  offspring: Tally = Tally {},
  // What to run next, for a seedling whose own readings leave it undecided.
  follow_up: FollowUp? = none,
  // Other crosses in the batch that would explain a stray or a mix-up.
  also_fits: List<Cross> = [],
  // Whose readings these would be, if the sample's tray was turned as suspected.
  likely_identity: Text? = none,
}

pub fn check(batch: Batch, thresholds: Thresholds = Thresholds {}) -> Report {
  (panel, rotations) = screen(batch, thresholds)
  var findings =
    List.filled_by(batch.samples.size, id => examine(batch, id, panel.used, rotations, thresholds))

  explain_misfits(edit findings, batch, Alternatives(batch, panel.used, rotations, thresholds))
  review_parents(edit findings, batch, thresholds)
  for id, label in rotations.moves {
    if label is some(holder) { findings[holder].likely_identity = batch.samples[id].name }
  }

  Report { findings, panel, trays: rotations.tests }
}

// A turned tray can make good markers look bad, and bad markers can hide a turned tray. So the
// trays are tested both before and after markers are dropped for mismatching.
fn screen(batch: Batch, thresholds: Thresholds) -> (Panel, Rotations) {
  var panel = Panel(batch)
  panel.drop_failing(batch, thresholds)
  rotations = find_rotations(batch, panel.used, thresholds)

  marker_count = panel.used.size
  trusted = List
    .filled_by(batch.samples.size, id => SampleId(id))
    .filter(
      id => not rotations.moves.has(id) and not moves_a_parent(rotations.moves, batch.samples[id])
    )
  panel.drop_mismatching(batch, trusted, thresholds)
  if panel.used.size == marker_count { return (panel, rotations) }

  retested = find_rotations(batch, panel.used, thresholds)
  (panel, retested)
}

fn examine(
  batch: Batch,
  id: SampleId,
  markers: [Marker],
  rotations: Rotations,
  thresholds: Thresholds,
) -> Finding {
  sample = batch.samples[id]
  evidence = sample.parents.map(parents => batch.trio(id, parents).evidence(markers))
  verdict: Verdict = if rotations.moves.has(id) {
    :mix_up(:rotated_tray)
  } else if moves_a_parent(rotations.moves, sample) {
    :undecided(:parent_on_rotated_tray)
  } else if evidence is some(counts) {
    judge(counts, thresholds)
  } else {
    :no_pedigree
  }

  markers_read = markers.count(marker => sample.readings[marker] is :called(_))
  var finding = Finding { sample: sample.name, verdict, markers_read, evidence }
  if verdict is :undecided(doubt)
      and doubt != :parent_on_rotated_tray
      and sample.parents is some(parents) {
    finding.follow_up =
      plan_follow_up(batch.trio(id, parents), markers, batch.marker_names, thresholds)
  }

  finding
}

fn explain_misfits(edit findings: [Finding], batch: Batch, alternatives: Alternatives) {
  for id, sample in batch.samples {
    parents = sample.parents else continue
    explanation = alternatives.explain(id, parents, findings[id].verdict)
    findings[id].verdict = explanation.verdict
    findings[id].also_fits = explanation.also_fits
  }
}

// How the seedlings that name a sample as a parent were judged.
data Family { offspring: Tally = Tally {}, borne: Int = 0, disowned: Int = 0, selfed: Int = 0 }

// Judges each parent by its seedlings. Only a mother can come under suspicion this way, since
// seedlings that don't fit their father look just like stray pollen.
fn review_parents(edit findings: [Finding], batch: Batch, thresholds: Thresholds) {
  families = families_of(findings, batch)
  for id, family in families {
    findings[id].offspring = family.offspring
    if family.disowns_mother(thresholds) {
      findings[id].verdict = :mix_up(:not_mother_of_seedlings)
    } else if family.offspring.out_of > 0 and findings[id].verdict == :no_pedigree {
      findings[id].verdict = :parent
    }
  }
}

fn families_of(findings: [Finding], batch: Batch) -> List<Family> {
  var families = List.filled(findings.size, Family {})
  for id, finding in findings {
    parents = batch.samples[id].parents else continue
    families[parents.father].offspring.add(finding.verdict == :true_cross)

    edit family = families[parents.mother]
    family.offspring.add(finding.verdict == :true_cross)
    family.borne += 1
    if finding.verdict == :mix_up(:not_from_mother) { family.disowned += 1 }
    if finding.verdict == :self_pollination { family.selfed += 1 }
  }

  families
}

fn Family.disowns_mother(self, thresholds: Thresholds) -> Bool {
  is_vouched_for = @offspring.count > 0 or @selfed > 0
  not is_vouched_for and @disowned >= thresholds.min_samples and @disowned * 2 > @borne
}
