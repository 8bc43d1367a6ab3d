// Works out which markers the lab should run next on a seedling that's undecided.
part proofs/follow_up

import ./evidence { Evidence, Marker, Trio, differs }
import ./genotype { Genotype, Reading }
import ./laws
import ./screening { is_selection }
import ./thresholds { Thresholds }
import ./verdict { Origins, Verdict, judge, likeliest_origins }

pub data FollowUp {
  // Markers that were read in both parents and not in the seedling, the most telling first.
  extra_markers: List<Text> = [],
  // Whether reading those is sure to settle it, if it came from whichever of the cross and selfing
  // fits it best so far, or from either if they tie. Otherwise they only might.
  would_settle: Bool = false,
  // Markers at which it mismatches that origin or its mother, and may have been misread.
  repeat_markers: List<Text> = [],
}

pub fn plan_follow_up(
  trio: Trio,
  markers: [Marker],
  names: [Text],
  thresholds: Thresholds,
) -> FollowUp {
  proved require is_selection(markers, names.size) and are_distinct(names)
  claim result.is_sound(trio, markers, names, thresholds)

  evidence = trio.evidence(markers)
  origins = likeliest_origins(evidence, thresholds)
  prove origins == laws.held_origins(trio, markers, thresholds)
  targets = targets_for(evidence, origins)
  repeat_markers =
    markers.filter(marker => is_disputed(trio, marker, origins)).map(marker => names[marker])

  // A marker that has failed in this seedling may well fail again, so its equals go first.
  spares = markers
    .filter_map(marker => spare(trio, marker))
    .sorted_by(one => (Int(one.power()), trio.seedling[one.marker] == :failed))
  prove are_spares(spares, trio, markers)
  if count_needed(evidence, spares, targets, thresholds) is some(needed) {
    extra_markers = spares[..needed].map(one => names[one.marker])
    prove every target in targets {
      would_confirm(extra_markers, target, trio, markers, names, thresholds)
    } by {
      the_named_markers_confirm(
        spares[..needed],
        extra_markers,
        target,
        trio,
        markers,
        names,
        evidence,
        thresholds,
      )
    }

    return FollowUp { extra_markers, would_settle: true, repeat_markers }
  }

  // A marker at which the parents are alike still makes up the number, or tests a mismatch.
  has_to_tell = judge(evidence, thresholds) == :undecided(:too_few_distinguishing)
  hopeful = spares.filter(one => not has_to_tell or one.power() != :never_tells)
  if are_too_few(hopeful.size, evidence, thresholds) { return FollowUp { repeat_markers } }

  FollowUp { extra_markers: hopeful.map(one => names[one.marker]), repeat_markers }
}

// Whether this many more markers are plainly too few for a verdict, whatever they show.
fn are_too_few(extra: Size, evidence: Evidence, thresholds: Thresholds) -> Bool {
  evidence.against_mother.out_of + extra < thresholds.min_markers
    or evidence.tallies().all(tally => tally.count + extra < thresholds.min_distinguishing)
}

// Only markers in use are named. Each extra one is unread in the seedling and was read in both
// parents, and if they're said to settle it, they confirm each origin that fits it best so far.
// Those to repeat are all of its mismatches with its mother or with such an origin.
internal spec fn FollowUp.is_sound(
  self,
  trio: Trio,
  markers: [Marker],
  names: [Text],
  thresholds: Thresholds,
) -> Bool {
  origins = laws.held_origins(trio, markers, thresholds)
  not_cross = markers.count(m => trio.has_all(m) and not trio.fits_cross(m))
  not_self = markers.count(m => trio.has_pair(m) and not trio.fits_self(m))
  (every name in @extra_markers {
    any m in markers { names.get(m) == name and could_be_added(trio, m) }
  })
    // Nobody is sent to run markers that would still leave too few for any verdict.
    and (@extra_markers.is_empty()
      or markers.count(m => trio.has_pair(m)) + @extra_markers.size >= thresholds.min_markers)
    and (every name in @repeat_markers {
      any m in markers { names.get(m) == name and has_mismatch(trio, m, origins) }
    })
    and (every m in markers {
      if has_mismatch(trio, m, origins) { names.get(m) is some(name) and @repeat_markers.has(name) }
    })
    and if @would_settle {
      (not_cross > not_self
          or would_confirm(@extra_markers, :cross, trio, markers, names, thresholds))
        and (not_self > not_cross
          or would_confirm(@extra_markers, :selfing, trio, markers, names, thresholds))
    }
}

// The readings that are there contradict its mother, or one of these origins.
spec fn has_mismatch(trio: Trio, marker: Marker, origins: Origins) -> Bool {
  (trio.has_pair(marker) and not trio.fits_mother(marker))
    or (origins.selfing and trio.has_pair(marker) and not trio.fits_self(marker))
    or (origins.cross and trio.has_all(marker) and not trio.fits_cross(marker))
    or (origins.cross and trio.excludes_father(marker))
}

spec fn could_be_added(trio: Trio, marker: Marker) -> Bool {
  trio.seedling.get(marker) is some(:failed | :not_run)
    and trio.mother.get(marker) is some(:called(_))
    and trio.father.get(marker) is some(:called(_))
}

// Whichever letters a seedling of this origin has at the extra markers, its counts then show it.
spec fn would_confirm(
  extra_markers: [Text],
  target: Target,
  trio: Trio,
  markers: [Marker],
  names: [Text],
  thresholds: Thresholds,
) -> Bool {
  every readings: List<Reading> {
    every evidence: Evidence {
      later = Trio { ..trio, seedling: readings }
      if is_reread(later, trio, extra_markers, target, markers, names)
          and later.is_counted_by(evidence, markers) {
        target.is_shown_by(evidence, thresholds)
      }
    }
  }
}

// The extra markers have been read, and fit the origin. The other readings are as they were.
spec fn is_reread(
  later: Trio,
  trio: Trio,
  extra_markers: [Text],
  target: Target,
  markers: [Marker],
  names: [Text],
) -> Bool {
  every m in markers {
    if names.get(m) is some(name) and extra_markers.has(name) {
      target.fits(later, m)
    } else {
      later.seedling.get(m) == trio.seedling.get(m)
    }
  }
}

spec fn Target.fits(self, trio: Trio, marker: Marker) -> Bool {
  if self == :cross { trio.fits_cross(marker) } else { trio.fits_self(marker) }
}

spec fn Target.is_shown_by(self, evidence: Evidence, thresholds: Thresholds) -> Bool {
  if self == :cross {
    laws.shows_cross(evidence, thresholds)
  } else {
    laws.shows_self(evidence, thresholds)
  }
}

pub spec fn are_distinct(names: [Text]) -> Bool {
  every i in 0..names.size {
    every j in 0..i { names[j] != names[i] }
  }
}

fn is_disputed(trio: Trio, marker: Marker, origins: Origins) -> Bool {
  claim result == has_mismatch(trio, marker, origins)

  var here = Evidence {}
  here.add(trio.seedling[marker], trio.mother[marker], trio.father[marker])
  here.against_mother.count > 0
    or (origins.selfing and here.against_self.count > 0)
    or (origins.cross and (here.against_cross.count > 0 or here.against_father.count > 0))
}

// An origin that the extra markers have to be able to confirm.
table Target | verdict: Verdict {
  cross      | :true_cross
  selfing    | :self_pollination
}

// In a tie the markers have to be able to confirm both origins, even if one is ruled out so far.
fn targets_for(evidence: Evidence, origins: Origins) -> List<Target> {
  if origins.is_empty() { return [] }
  if evidence.against_cross.count == evidence.against_self.count { return [:cross, :selfing] }
  if origins.cross { [:cross] } else { [:selfing] }
}

// A marker that could be added for a seedling, with its parents' letters there.
data Spare { marker: Marker, mother: Genotype, father: Genotype }

fn spare(trio: Trio, marker: Marker) -> Spare? {
  if trio.seedling[marker] is :called(_) { return none }
  :called(mother) = trio.mother[marker] else return none
  :called(father) = trio.father[marker] else return none
  Spare { marker, mother, father }
}

// How well a marker tells a cross from a self.
type Power = always_tells | may_tell | never_tells

fn Spare.power(self) -> Power {
  if not @mother.shares_a_letter_with(@father) { return :always_tells }
  if @mother == @father { :never_tells } else { :may_tell }
}

// The reading that says the least, of those that a seedling of this origin could have.
fn Spare.least_telling(self, target: Target) -> Genotype {
  claim result.could_come_from(@mother, if target == :cross { @father } else { @mother })
  claim if @power() != :always_tells {
    result.could_come_from(@mother, @father) and result.could_come_from(@mother, @mother)
  }

  if @father.has(@mother.low) { return Genotype(@mother.low, @mother.low) }
  if @father.has(@mother.high) { return Genotype(@mother.high, @mother.high) }
  match target {
    :cross => Genotype(@mother.low, @father.low)
    :selfing => Genotype(@mother.low, @mother.low)
  }
}

// Returns how many of the spares, taken in order, would confirm each target even with the least
// telling readings, or none if all of them together might not.
fn count_needed(
  evidence: Evidence,
  spares: [Spare],
  targets: [Target],
  thresholds: Thresholds,
) -> Size? {
  proved require evidence.has_no_negatives()
  claim if result is some(needed) {
    needed <= spares.size and not targets.is_empty() and every target in targets {
      is_forecast_to_show(target, evidence, spares[..needed], thresholds)
    }
  }

  if targets.is_empty() { return none }

  var forecasts = targets.map(target => (target, evidence))
  for index, one in spares {
    for at, edit (target, forecast) in forecasts {
      invariant every i, pair in forecasts {
        pair.0 == targets[i]
          and is_forecast(pair.1, evidence, spares[..index + Int(i < at)], pair.0)
      }

      forecast.add(:called(one.least_telling(target)), :called(one.mother), :called(one.father))
    }

    if forecasts.all(((target, forecast)) => judge(forecast, thresholds) == target.verdict) {
      prove every pair in forecasts { pair.0.is_shown_by(pair.1, thresholds) } by {
        laws.each_verdict_is_due(pair.1, thresholds)
      }

      return index + 1
    }
  }

  none
}
