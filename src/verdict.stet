// Turns a seedling's evidence into a verdict.
import ./evidence { Evidence, Marker, Tally, Trio }
import ./thresholds { Thresholds, share_of }

pub type Verdict =
  | true_cross
  | self_pollination
  | stray_pollen
  | mix_up(Suspicion)
  | undecided(Doubt)
  | parent       // It has no pedigree to check, and nothing speaks against it.
  | no_pedigree  // It's neither a seedling nor a parent.

pub type Suspicion =
  | rotated_tray
  | not_from_mother     // The stated mother couldn't have borne this seedling.
  | fits_another_cross  // She could have, but another cross in the batch explains it better.
  // Most of the seedlings that name this sample as their mother rule it out.
  | not_mother_of_seedlings

pub type Doubt =
  | too_few_markers
  | too_few_distinguishing
  | parent_on_rotated_tray
  | conflicting_markers  // There are too many mismatches to accept, and too few to rule out.
  // It's neither the cross nor a self, and whether it fits the mother is unclear.
  | stray_or_mix_up

pub fn judge(evidence: Evidence, thresholds: Thresholds) -> Verdict {
  if evidence.against_mother.out_of < thresholds.min_markers { return :undecided(:too_few_markers) }
  if is_decisive(evidence.against_mother, thresholds) { return :mix_up(:not_from_mother) }

  could_be_cross = not rules_out_cross(evidence, thresholds)
  could_be_self = not rules_out_self(evidence, thresholds)
  is_neither = not could_be_cross and not could_be_self
  if not is_excused(evidence.against_mother, thresholds) {
    return :undecided(if is_neither { :stray_or_mix_up } else { :conflicting_markers })
  }

  if evidence.against_cross.out_of < thresholds.min_markers { return :undecided(:too_few_markers) }
  if is_neither { return :stray_pollen }

  fits_cross = could_be_cross
    and is_excused(evidence.against_cross, thresholds)
    and is_excused(evidence.against_father, thresholds)
  fits_self = could_be_self and is_excused(evidence.against_self, thresholds)
  if fits_cross and outweighs(evidence.cross_only, evidence.self_only, thresholds) {
    return :true_cross
  }

  if fits_self and outweighs(evidence.self_only, evidence.cross_only, thresholds) {
    return :self_pollination
  }

  :undecided(if fits_cross or fits_self { :too_few_distinguishing } else { :conflicting_markers })
}

// Which of the stated cross and selfing a seedling may have come from.
pub data Origins { cross: Bool, selfing: Bool }

// Returns whichever has fewer mismatches, or both if they tie, less any that's ruled out.
pub fn likeliest_origins(evidence: Evidence, thresholds: Thresholds) -> Origins {
  (against_cross, against_self) = (evidence.against_cross.count, evidence.against_self.count)
  Origins {
    cross: against_cross <= against_self and not rules_out_cross(evidence, thresholds),
    selfing: against_self <= against_cross and not rules_out_self(evidence, thresholds),
  }
}

pub fn Origins.is_empty(self) -> Bool { not @cross and not @selfing }

// Whether one of these origins explains the seedling at a marker, or none if a reading is missing.
pub fn Origins.explain(self, trio: Trio, marker: Marker) -> Bool? {
  :called(child) = trio.seedling[marker] else return none
  :called(mother) = trio.mother[marker] else return none
  :called(father) = trio.father[marker] else return none
  (@cross and child.could_come_from(mother, father))
    or (@selfing and child.could_come_from(mother, mother))
}

// Between close relatives, the few markers that differ can vanish in the allowance for the whole
// panel. So the distinguishing markers are also weighed by themselves.
fn rules_out_cross(evidence: Evidence, thresholds: Thresholds) -> Bool {
  is_decisive(evidence.against_cross, thresholds)
    or is_decisive(evidence.against_father, thresholds)
    or is_decisive(evidence.self_only, thresholds)
}

fn rules_out_self(evidence: Evidence, thresholds: Thresholds) -> Bool {
  is_decisive(evidence.against_self, thresholds) or is_decisive(evidence.cross_only, thresholds)
}

// Whether reading errors could account for the whole tally.
fn is_excused(tally: Tally, thresholds: Thresholds) -> Bool { surplus(tally, thresholds) <= 0 }

pub fn is_decisive(tally: Tally, thresholds: Thresholds) -> Bool {
  surplus(tally, thresholds) >= thresholds.min_distinguishing
}

// Each marker that points the other way cancels one in favor.
fn outweighs(in_favor: Tally, contrary: Tally, thresholds: Thresholds) -> Bool {
  surplus(in_favor, thresholds) - contrary.count >= thresholds.min_distinguishing
}

// The markers in a tally beyond those that are put down to reading errors.
fn surplus(tally: Tally, thresholds: Thresholds) -> Int {
  tally.count - share_of(tally.out_of, thresholds.error_allowance)
}
