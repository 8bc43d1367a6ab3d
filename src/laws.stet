// What is proved about a seedling's verdict, in terms of its counts and of the readings themselves.
// The spec functions here share no arithmetic with `judge`, so that one slip can't change both.
import ./evidence { Evidence, Marker, Tally, Trio, differs }
import ./thresholds { Thresholds }
import ./verdict { Origins, Verdict, judge }

// A seedling gets each firm verdict just when its counts show it, and is otherwise undecided.
pub spec fn is_due(verdict: Verdict, evidence: Evidence, thresholds: Thresholds) -> Bool {
  (verdict == :true_cross) == shows_cross(evidence, thresholds)
    and (verdict == :self_pollination) == shows_self(evidence, thresholds)
    and (verdict == :stray_pollen) == shows_stray(evidence, thresholds)
    and (verdict == :mix_up(:not_from_mother)) == shows_wrong_mother(evidence, thresholds)
    and verdict is :true_cross
      | :self_pollination
      | :stray_pollen
      | :mix_up(:not_from_mother)
      | :undecided(:too_few_markers | :too_few_distinguishing)
      | :undecided(:conflicting_markers | :stray_or_mix_up)
    and (verdict != :undecided(:stray_or_mix_up) or shows_neither(evidence, thresholds))
}

pub spec fn shows_cross(evidence: Evidence, thresholds: Thresholds) -> Bool {
  shows_right_mother(evidence, thresholds)
    and is_within_allowance(evidence.against_father, thresholds)
    and is_within_allowance(evidence.against_cross, thresholds)
    and prevails(evidence.cross_only, evidence.self_only, thresholds)
}

pub spec fn shows_self(evidence: Evidence, thresholds: Thresholds) -> Bool {
  shows_right_mother(evidence, thresholds)
    and is_within_allowance(evidence.against_self, thresholds)
    and prevails(evidence.self_only, evidence.cross_only, thresholds)
}

pub spec fn shows_stray(evidence: Evidence, thresholds: Thresholds) -> Bool {
  shows_right_mother(evidence, thresholds) and shows_neither(evidence, thresholds)
}

// Both the cross and selfing are ruled out.
pub spec fn shows_neither(evidence: Evidence, thresholds: Thresholds) -> Bool {
  (is_enough(evidence.against_cross, 0, thresholds)
      or is_enough(evidence.against_father, 0, thresholds)
      or is_enough(evidence.self_only, 0, thresholds))
    and (is_enough(evidence.against_self, 0, thresholds)
      or is_enough(evidence.cross_only, 0, thresholds))
}

pub spec fn shows_wrong_mother(evidence: Evidence, thresholds: Thresholds) -> Bool {
  evidence.against_mother.out_of >= thresholds.min_markers
    and is_enough(evidence.against_mother, 0, thresholds)
}

// It fits its mother, and enough markers were read in all three to ask where the pollen came from.
spec fn shows_right_mother(evidence: Evidence, thresholds: Thresholds) -> Bool {
  evidence.against_mother.out_of >= thresholds.min_markers
    and evidence.against_cross.out_of >= thresholds.min_markers
    and is_within_allowance(evidence.against_mother, thresholds)
}

// Enough markers are in favor once each contrary one has canceled one, and the contrary ones
// wouldn't be enough by themselves.
spec fn prevails(in_favor: Tally, contrary: Tally, thresholds: Thresholds) -> Bool {
  is_enough(in_favor, contrary.count, thresholds) and not is_enough(contrary, 0, thresholds)
}

spec fn is_within_allowance(tally: Tally, thresholds: Thresholds) -> Bool {
  tally.count * 10_000 <= tally.out_of * thresholds.error_allowance.units
}

spec fn is_enough(tally: Tally, canceled: Int, thresholds: Thresholds) -> Bool {
  are_enough(tally.count - canceled, tally.out_of, thresholds)
}

// The count is `min_distinguishing` or more beyond the allowance, which is rounded down.
spec fn are_enough(count: Int, out_of: Int, thresholds: Thresholds) -> Bool {
  (count - thresholds.min_distinguishing + 1) * 10_000 > out_of * thresholds.error_allowance.units
}

pub proof fn each_verdict_is_due(evidence: Evidence, thresholds: Thresholds) {
  require evidence.has_no_negatives()

  claim if judge(evidence, thresholds) returns verdict { is_due(verdict, evidence, thresholds) }
}

// A seedling is held to whichever of the cross and selfing it mismatches less, or to both if they
// tie, but never to one that's ruled out.
pub spec fn held_origins(trio: Trio, markers: [Marker], thresholds: Thresholds) -> Origins {
  not_cross = markers.count(m => trio.has_all(m) and not trio.fits_cross(m))
  not_self = markers.count(m => trio.has_pair(m) and not trio.fits_self(m))
  not_father = markers.count(m => trio.excludes_father(m))
  cross_only = markers.count(m => trio.fits_cross(m) and not trio.fits_self(m))
  self_only = markers.count(m => trio.has_all(m) and trio.fits_self(m) and not trio.fits_cross(m))
  father_differs = markers.count(m => trio.has_all(m) and differs(trio.father, trio.mother, m))
  mother_differs = markers.count(m => trio.has_all(m) and differs(trio.mother, trio.father, m))
  Origins {
    cross: not_cross <= not_self
      and not are_enough(not_cross, markers.count(m => trio.has_all(m)), thresholds)
      and not are_enough(not_father, markers.count(m => trio.has_pair_with_father(m)), thresholds)
      and not are_enough(self_only, mother_differs, thresholds),
    selfing: not_self <= not_cross
      and not are_enough(not_self, markers.count(m => trio.has_pair(m)), thresholds)
      and not are_enough(cross_only, father_differs, thresholds),
  }
}

// A true cross has enough markers that selfing can't explain, and few that the cross can't.
pub spec fn earns_true_cross(trio: Trio, markers: [Marker], thresholds: Thresholds) -> Bool {
  compared = markers.count(m => trio.has_all(m))
  mismatched = markers.count(m => trio.has_all(m) and not trio.fits_cross(m))
  distinguishing = markers.count(m => trio.fits_cross(m) and not trio.fits_self(m))
  distinguishing >= thresholds.min_distinguishing
    and compared >= thresholds.min_markers
    and mismatched * 10_000 <= compared * thresholds.error_allowance.units
    and fits_each_parent(trio, markers, thresholds)
}

// It seldom lacks a letter from either parent, whether or not the other parent was read there.
spec fn fits_each_parent(trio: Trio, markers: [Marker], thresholds: Thresholds) -> Bool {
  allowance = thresholds.error_allowance.units
  markers.count(m => trio.has_pair(m) and not trio.fits_mother(m)) * 10_000
      <= markers.count(m => trio.has_pair(m)) * allowance
    and markers.count(m => trio.excludes_father(m)) * 10_000
      <= markers.count(m => trio.has_pair_with_father(m)) * allowance
}

pub proof fn a_true_cross_is_earned(
  trio: Trio,
  markers: [Marker],
  evidence: Evidence,
  thresholds: Thresholds,
) {
  require trio.is_counted_by(evidence, markers)

  claim if judge(evidence, thresholds) returns :true_cross {
    earns_true_cross(trio, markers, thresholds)
  }
}

// A self has enough markers that the cross can't explain, and few that selfing can't.
pub spec fn earns_self(trio: Trio, markers: [Marker], thresholds: Thresholds) -> Bool {
  compared = markers.count(m => trio.has_pair(m))
  mismatched = markers.count(m => trio.has_pair(m) and not trio.fits_self(m))
  in_favor = markers.count(m => trio.has_all(m) and trio.fits_self(m) and not trio.fits_cross(m))
  contrary = markers.count(m => trio.fits_cross(m) and not trio.fits_self(m))
  in_favor - contrary >= thresholds.min_distinguishing
    and compared >= thresholds.min_markers
    and mismatched * 10_000 <= compared * thresholds.error_allowance.units
}

pub proof fn a_self_is_earned(
  trio: Trio,
  markers: [Marker],
  evidence: Evidence,
  thresholds: Thresholds,
) {
  require trio.is_counted_by(evidence, markers)

  claim if judge(evidence, thresholds) returns :self_pollination {
    earns_self(trio, markers, thresholds)
  }
}

// However loose the thresholds, a self that was read correctly never passes for a cross.
pub proof fn a_self_is_never_accepted(
  trio: Trio,
  markers: [Marker],
  evidence: Evidence,
  thresholds: Thresholds,
) {
  require trio.is_counted_by(evidence, markers)
  require every m in markers { not trio.has_pair(m) or trio.fits_self(m) }

  claim judge(evidence, thresholds) is :self_pollination | :undecided(_)

  prove evidence.against_mother.count == 0
  prove evidence.against_self.count == 0
  prove evidence.cross_only.count == 0
}

// Every reading that it shares with its mother fits the cross, and no other excludes its father.
spec fn reads_as_cross(trio: Trio, markers: [Marker]) -> Bool {
  every m in markers {
    (not trio.has_pair(m) or trio.fits_cross(m)) and not trio.excludes_father(m)
  }
}

// However strict the thresholds, a cross that was read correctly is never condemned.
pub proof fn a_cross_is_never_rejected(
  trio: Trio,
  markers: [Marker],
  evidence: Evidence,
  thresholds: Thresholds,
) {
  require trio.is_counted_by(evidence, markers)
  require reads_as_cross(trio, markers)

  claim judge(evidence, thresholds) is :true_cross | :undecided(_)

  prove evidence.against_mother.count == 0
  prove evidence.against_father.count == 0
  prove evidence.against_cross.count == 0
}

// Such a cross is accepted as soon as it has enough markers, beyond the allowance for errors.
pub proof fn a_clear_cross_is_accepted(
  trio: Trio,
  markers: [Marker],
  evidence: Evidence,
  thresholds: Thresholds,
) {
  require trio.is_counted_by(evidence, markers)
  require reads_as_cross(trio, markers)
  require evidence.against_cross.out_of >= thresholds.min_markers
  require (evidence.cross_only.count - thresholds.min_distinguishing) * 10_000
    >= evidence.cross_only.out_of * thresholds.error_allowance.units

  claim if judge(evidence, thresholds) returns verdict { verdict == :true_cross }

  prove evidence.against_mother.out_of >= evidence.against_cross.out_of
  prove evidence.against_mother.count == 0
  prove evidence.against_cross.count == 0
  prove evidence.against_father.count == 0
  prove evidence.self_only.count == 0
  prove evidence.self_only.out_of >= 0
  prove evidence.cross_only.out_of >= 0
}

// The laws above in one, so that they can be claimed of a finding. These are the wrongs that would
// cost a breeder a good seedling, or leave a bad one in the program.
pub spec fn is_fair(
  verdict: Verdict,
  trio: Trio,
  markers: [Marker],
  thresholds: Thresholds,
) -> Bool {
  reads_as_self = every m in markers { not trio.has_pair(m) or trio.fits_self(m) }
  (verdict != :true_cross or earns_true_cross(trio, markers, thresholds))
    and (verdict != :self_pollination or earns_self(trio, markers, thresholds))
    and (not reads_as_self or verdict is :self_pollination | :undecided(_))
    and (not reads_as_cross(trio, markers) or verdict is :true_cross | :undecided(_))
    and (not (reads_as_cross(trio, markers) and has_enough_for_cross(trio, markers, thresholds))
      or verdict == :true_cross)
}

spec fn has_enough_for_cross(trio: Trio, markers: [Marker], thresholds: Thresholds) -> Bool {
  distinguishing = markers.count(m => trio.fits_cross(m) and not trio.fits_self(m))
  could_distinguish = markers.count(m => trio.has_all(m) and differs(trio.father, trio.mother, m))
  markers.count(m => trio.has_all(m)) >= thresholds.min_markers
    and (distinguishing - thresholds.min_distinguishing) * 10_000
      >= could_distinguish * thresholds.error_allowance.units
}

pub proof fn each_verdict_is_fair(
  trio: Trio,
  markers: [Marker],
  evidence: Evidence,
  thresholds: Thresholds,
) {
  require trio.is_counted_by(evidence, markers)

  claim if judge(evidence, thresholds) returns verdict {
    is_fair(verdict, trio, markers, thresholds)
      and (verdict is not :stray_pollen | :undecided(:stray_or_mix_up)
        or is_fair(:mix_up(:fits_another_cross), trio, markers, thresholds))
  }

  each_verdict_is_due(evidence, thresholds)
  a_true_cross_is_earned(trio, markers, evidence, thresholds)
  a_self_is_earned(trio, markers, evidence, thresholds)
  if every m in markers { not trio.has_pair(m) or trio.fits_self(m) } {
    a_self_is_never_accepted(trio, markers, evidence, thresholds)
    prove evidence.against_self.count == 0 and evidence.cross_only.count == 0
  }

  if reads_as_cross(trio, markers) {
    a_cross_is_never_rejected(trio, markers, evidence, thresholds)
    prove evidence.against_father.count == 0
    prove evidence.against_cross.count == 0 and evidence.self_only.count == 0
    if has_enough_for_cross(trio, markers, thresholds) {
      a_clear_cross_is_accepted(trio, markers, evidence, thresholds)
    }
  }
}
