// Gives every sample in a batch its verdict.
import ./alternatives { Alternatives, Cross }
import ./batch { Batch, SampleId }
import ./evidence { Evidence, Marker, Tally }
import ./follow_up { FollowUp, plan_follow_up }
import ./laws
import ./report_laws {
  are_sound, could_speak_against, counts_in, counts_offspring, is_disowned, is_mother,
  is_offspring_tally, is_sound, judges_mothers, speaks_against, verdicts_follow_counts, vouches_for,
}
import ./rotation { Moves, Rotations, find_rotations, identities_of, moves_a_parent }
import ./screening { Panel, is_selection }
import ./thresholds { Thresholds }
import ./verdict { Verdict, judge }

pub data Report {
  // One finding for each sample, in the batch's order.
  findings: List<Finding>,
  panel: Panel,
  rotations: Rotations,
}

pub data Finding {
  sample: Text,
  verdict: Verdict,
  // How many of the markers in use were read in this sample.
  markers_read: Int,
  // How the sample compares with its stated parents, if it has any.
  evidence: Evidence? = none,
  // Its true crosses, out of the seedlings that name it as a parent.
  offspring: Tally = Tally {},
  // What to run next, for a seedling that's undecided, unless a rotated tray is to blame.
  follow_up: FollowUp? = none,
  // Other crosses in the batch that would explain a stray or a mix-up.
  also_fits: List<Cross> = [],
  // Whose readings these would be, if the sample's tray was turned as suspected.
  likely_identity: Text? = none,
}

pub fn check(batch: Batch, thresholds: Thresholds = Thresholds {}) -> Report {
  claim result.findings.size == batch.samples.size
  claim result.panel.accounts_for(batch) and result.panel.is_fair(batch, thresholds)
  claim result.rotations.accounts_for(batch)
  claim result.rotations.is_fair(batch, result.panel.used, thresholds)
  claim identical(result.rotations, find_rotations(batch, result.panel.used, thresholds))
  claim are_sound(result.findings, batch, result.panel.used, result.rotations.moves, thresholds)
  claim judges_mothers(result.findings, batch, result.rotations.moves, thresholds)
  claim counts_offspring(result.findings, batch)

  (panel, rotations) = screen(batch, thresholds)
  alternatives = Alternatives(batch, panel.used, rotations, thresholds)
  var findings = List<Finding>()
  for id in 0..batch.samples.size {
    findings.push(examine(batch, id, panel.used, rotations.moves, alternatives, thresholds))
  }

  identities = identities_of(rotations.moves)
  for id in 0..findings.size {
    findings[id].likely_identity = identities.get(id).map(other => batch.samples[other].name)
  }

  review_parents(edit findings, batch, panel.used, rotations.moves, thresholds)

  Report { findings, panel, rotations }
}

// A turned tray can make good markers look bad, and bad markers can hide a turned tray. So the
// trays are tested both before and after markers are dropped for mismatching.
fn screen(batch: Batch, thresholds: Thresholds) -> (Panel, Rotations) {
  claim result.0.accounts_for(batch) and result.0.is_fair(batch, thresholds)
  claim result.1.accounts_for(batch) and result.1.is_fair(batch, result.0.used, thresholds)

  // No dropped marker has a say in which trays look rotated.
  claim identical(result.1, find_rotations(batch, result.0.used, thresholds))

  var panel = Panel(batch)
  panel.drop_failing(batch, thresholds)
  rotations = find_rotations(batch, panel.used, thresholds)

  marker_count = panel.used.size
  in_place = List
    .filled_by(batch.samples.size, id => SampleId(id))
    .filter(
      id => not rotations.moves.has(id) and not moves_a_parent(rotations.moves, batch.samples[id])
    )

  // The markers that expose a wrong father mustn't be dropped for it.
  doubtful = panel.doubtful_fathers(batch, in_place, thresholds)
  trusted = in_place.filter(
    id => batch.samples[id].parents is some(parents) and not doubtful.has(parents.father)
  )
  panel.drop_mismatching(batch, trusted, thresholds)
  if panel.used.size == marker_count { return (panel, rotations) }

  retested = find_rotations(batch, panel.used, thresholds)
  (panel, retested)
}

// Judges a sample as a seedling, leaving aside any seedlings of its own.
fn examine(
  batch: Batch,
  id: SampleId,
  markers: [Marker],
  moves: Moves,
  alternatives: Alternatives,
  thresholds: Thresholds,
) -> Finding {
  proved require alternatives.is_for(batch, markers, moves, thresholds)
  proved require is_selection(markers, batch.marker_names.size)
  claim is_sound(result, batch, id, markers, moves, thresholds)
  claim result.verdict is not :parent | :mix_up(:not_mother_of_seedlings)

  sample = batch.samples[id]
  var finding = Finding {
    sample: sample.name,
    verdict: if moves.has(id) { :mix_up(:rotated_tray) } else { :no_pedigree },
    markers_read: markers.count(marker => sample.readings[marker] is :called(_)),
  }

  parents = sample.parents else return finding
  trio = batch.trio(id, parents)
  evidence = trio.evidence(markers)
  finding.evidence = evidence
  if moves.has(id) { return finding }
  if moves_a_parent(moves, sample) {
    finding.verdict = :undecided(:parent_on_rotated_tray)
    return finding
  }

  explanation = alternatives.explain(id, parents, judge(evidence, thresholds))

  // This is the only place where a seedling is judged on its readings.
  proof laws.each_verdict_is_due(evidence, thresholds)
  proof laws.each_verdict_is_fair(trio, markers, evidence, thresholds)
  finding.verdict = explanation.verdict
  finding.also_fits = explanation.also_fits
  if finding.verdict is :undecided(_) {
    finding.follow_up = plan_follow_up(trio, markers, batch.marker_names, thresholds)
  }

  finding
}

// Judges each sample as a parent, and tallies its seedlings. Only the claims need the markers and
// the moves.
fn review_parents(
  edit findings: List<Finding>,
  batch: Batch,
  markers: [Marker],
  moves: Moves,
  thresholds: Thresholds,
) {
  proved require are_sound(findings, batch, markers, moves, thresholds)
  proved require every finding in findings { finding.verdict != :mix_up(:not_mother_of_seedlings) }
  claim are_sound(findings, batch, markers, moves, thresholds)
  claim judges_mothers(findings, batch, moves, thresholds)
  claim counts_offspring(findings, batch)

  families = families_of(findings, batch, thresholds)
  spec counts = counts_in(findings)
  prove every id, family in families {
    family.disowns_mother(thresholds) == is_disowned(id, counts, batch, moves, thresholds)
  } by {
    a_family_speaks_by_its_counts(family, id, findings, batch, markers, moves, thresholds)
  }

  for id in 0..findings.size {
    invariant every i, finding in findings {
      (finding.verdict == :mix_up(:not_mother_of_seedlings))
        == (i < id and is_disowned(i, counts, batch, moves, thresholds))
    }

    findings[id].review_as_parent(families[id], thresholds)
  }

  // The review may have overturned a true cross, so the families are counted again for the report.
  reviewed = families_of(findings, batch, thresholds)
  spec judged = findings
  for id in 0..findings.size {
    invariant every i, finding in findings {
      identical(finding, Finding { ..judged[i], offspring: finding.offspring })
        and (i >= id or finding.offspring == reviewed[i].offspring)
    }

    findings[id].offspring = reviewed[id].offspring
  }

  prove counts_in(findings) == counts
}

// How the seedlings that name a sample as a parent were judged. All but `offspring` count only
// those that name it as their mother.
data Family { offspring: Tally = Tally {}, compared: Int = 0, disowned: Int = 0, selfed: Int = 0 }

// Only a mother can come under suspicion from her seedlings, since those that don't fit their
// father look just like stray pollen.
fn Finding.review_as_parent(edit self, family: Family, thresholds: Thresholds) {
  if family.disowns_mother(thresholds) {
    @verdict = :mix_up(:not_mother_of_seedlings)
    @follow_up = none  // Its extra markers wouldn't lift this suspicion.
  } else if family.offspring.out_of > 0 and @verdict == :no_pedigree {
    @verdict = :parent
  }
}

fn families_of(findings: [Finding], batch: Batch, thresholds: Thresholds) -> List<Family> {
  claim result.size == findings.size
  claim every id, family in result { family.is_of(id, findings, batch, thresholds) }

  var families = List.filled(findings.size, Family {})
  for id, finding in findings {
    invariant families.size == findings.size
    invariant every i, one in families { one.is_of(i, findings[..id], batch, thresholds) }

    parents = batch.samples[id].parents else continue
    families[parents.father].offspring.add(finding.verdict == :true_cross)

    edit family = families[parents.mother]
    family.offspring.add(finding.verdict == :true_cross)
    if finding.was_compared_with_mother(thresholds) { family.compared += 1 }
    if finding.verdict == :mix_up(:not_from_mother) { family.disowned += 1 }
    if finding.verdict == :self_pollination { family.selfed += 1 }
  }

  families
}

// A seedling that has too few readings, or perhaps the wrong ones, says nothing about its mother.
fn Finding.was_compared_with_mother(self, thresholds: Thresholds) -> Bool {
  @verdict is not :mix_up(:rotated_tray) | :undecided(:parent_on_rotated_tray)
    and @evidence is some(evidence)
    and evidence.against_mother.out_of >= thresholds.min_markers
}

spec fn Family.is_of(
  self,
  id: Int,
  findings: [Finding],
  batch: Batch,
  thresholds: Thresholds,
) -> Bool {
  all = range_list(0, findings.size)
  is_offspring_tally(@offspring, id, findings, batch)
    and @compared == all.count(
      child => is_mother(batch, id, child) and findings[child].was_compared_with_mother(thresholds)
    )
    and @disowned == all.count(
      child => is_mother(batch, id, child) and findings[child].verdict == :mix_up(:not_from_mother)
    )
    and @selfed == all.count(
      child => is_mother(batch, id, child) and findings[child].verdict == :self_pollination
    )
}

fn Family.disowns_mother(self, thresholds: Thresholds) -> Bool {
  is_vouched_for = @offspring.count > 0 or @selfed > 0
  not is_vouched_for and @disowned >= thresholds.min_samples and @disowned * 2 > @compared
}

proof fn a_family_speaks_by_its_counts(
  family: Family,
  id: Int,
  findings: [Finding],
  batch: Batch,
  markers: [Marker],
  moves: Moves,
  thresholds: Thresholds,
) {
  require family.is_of(id, findings, batch, thresholds),
    are_sound(findings, batch, markers, moves, thresholds)
  require every finding in findings { finding.verdict != :mix_up(:not_mother_of_seedlings) }

  claim if family.disowns_mother(thresholds) returns disowns {
    disowns == is_disowned(id, counts_in(findings), batch, moves, thresholds)
  }

  verdicts_follow_counts(id, findings, batch, markers, moves, thresholds)
  counts = counts_in(findings)
  all = range_list(0, counts.size)
  prove family.compared
    == all.count(child => could_speak_against(id, child, counts[child], batch, moves, thresholds))
  prove family.disowned
    == all.count(child => speaks_against(id, child, counts[child], batch, moves, thresholds))
  vouching = all.count(child => vouches_for(id, child, counts[child], batch, moves, thresholds))
  prove family.offspring.count <= vouching
  prove family.selfed <= vouching
  prove vouching <= family.offspring.count + family.selfed
}
