// Puts findings into words, for every report that a person reads.
import ./check { Finding }
import ./follow_up { FollowUp }
import ./rotation { TrayTest }
import ./screening { DroppedMarker }
import ./tray { Turn }
import ./verdict { Verdict }

pub table verdict_name(verdict: Verdict) -> Str {
  :true_cross       => "true cross"
  :self_pollination => "self-pollination"
  :stray_pollen     => "stray pollen"
  :mix_up(_)        => "likely mix-up"
  :undecided(_)     => "undecided"
  :parent           => "parent"
  :no_pedigree      => "no pedigree"
}

pub table reason(verdict: Verdict) -> Str? {
  :mix_up(:rotated_tray)              => "its tray looks rotated"
  :undecided(:parent_on_rotated_tray) => "a parent's tray looks rotated"
  :mix_up(:not_from_mother)           => "doesn't fit its mother"
  :mix_up(:fits_another_cross)        => "belongs with another family"
  :mix_up(:not_mother_of_seedlings)   => "most of its seedlings rule it out as their mother"
  :undecided(:too_few_markers)        => "too few markers read in it and its parents"
  :undecided(:too_few_distinguishing) => "too few markers tell a cross from a self"
  :undecided(:conflicting_markers)    => "too many mismatches to accept, too few to rule out"
  :undecided(:stray_or_mix_up)        => "not the cross or a self, but stray pollen or a mix-up"
  :true_cross or :self_pollination or :stray_pollen or :parent or :no_pedigree => none
}

// What there is to say about a sample, beyond its verdict and its counts.
pub fn notes(finding: Finding) -> Text {
  var parts = List<Text>()
  if reason(finding.verdict) is some(why) { parts.push(why) }
  if finding.likely_identity is some(name) { parts.push("these may be the readings of {name}") }
  if not finding.also_fits.is_empty() {
    crosses = finding.also_fits.map(cross => "{cross.mother} x {cross.father}")
    parts.push("fits {crosses.join(", ")}")
  }

  if finding.follow_up is some(plan) { parts.push(advice(plan)) }
  if finding.offspring.out_of > 0 {
    parts.push(
      "true crosses among its seedlings: {finding.offspring.count} of {finding.offspring.out_of}"
    )
  }

  parts.join("; ")
}

fn advice(plan: FollowUp) -> Text {
  var steps = List<Text>()
  if not plan.repeat_markers.is_empty() { steps.push("repeat {plan.repeat_markers.join(", ")}") }
  if not plan.extra_markers.is_empty() {
    promise = if plan.would_settle { "to settle it" } else { "for a chance to settle it" }
    steps.push("{promise}, run {plan.extra_markers.join(", ")}")
  }

  if steps.is_empty() { "read more markers in it and its parents" } else { steps.join("; ") }
}

pub fn flaw(dropped: DroppedMarker) -> Text {
  share = "{dropped.tally.count} of {dropped.tally.out_of}"
  match dropped.flaw {
    :often_fails => "dropped: failed in {share} samples"
    :often_mismatches => "dropped: mismatched in {share} seedlings that otherwise fit"
  }
}

pub fn rotation(tested: TrayTest) -> Text {
  if tested.compared == 0 { return "not tested: no seedling could be judged both ways" }

  conclusion = if tested.is_suspected { "LOOKS ROTATED" } else { "no rotation found" }
  "{conclusion}: with {turn_name(tested.turn)}, {tested.better} of {tested.compared} seedlings "
    + "fit better and {tested.worse} worse"
}

table turn_name(turn: Turn) -> Str {
  :half             => "a half turn"
  :clockwise        => "a quarter turn clockwise"
  :counterclockwise => "a quarter turn counterclockwise"
}
