// Works out which markers the lab should run next on a seedling that's undecided.
import ./evidence { Evidence, Marker, Trio }
import ./genotype { Genotype }
import ./thresholds { Thresholds }
import ./verdict { Origins, Verdict, judge, likeliest_origins }

pub data FollowUp {
  // Markers that were read in both parents and not in the seedling, the most telling first.
  extra_markers: List<Text> = [],
  // Whether reading those is sure to settle it, if it came from whichever of the cross and selfing
  // fits it best so far, or from either if they tie. Otherwise they only might.
  would_settle: Bool = false,
  // Markers at which it mismatches that origin or its mother, and may have been misread.
  repeat_markers: List<Text> = [],
}

pub fn plan_follow_up(
  trio: Trio,
  markers: [Marker],
  names: [Text],
  thresholds: Thresholds,
) -> FollowUp {
  evidence = trio.evidence(markers)
  origins = likeliest_origins(evidence, thresholds)
  var targets = List<Target>()
  if origins.cross { targets.push(:cross) }
  if origins.selfing { targets.push(:selfing) }

  repeat_markers =
    markers.filter(marker => is_disputed(trio, marker, origins)).map(marker => names[marker])

  // A marker that has failed in this seedling may well fail again, so its equals go first.
  spares = markers
    .filter_map(marker => spare(trio, marker))
    .sorted_by(one => (Int(one.power()), trio.seedling[one.marker] == :failed))
  if count_needed(evidence, spares, targets, thresholds) is some(needed) {
    extra_markers = spares[..needed].map(one => names[one.marker])
    return FollowUp { extra_markers, would_settle: true, repeat_markers }
  }

  hopeful = spares.filter(one => one.power() != :never_tells)
  FollowUp { extra_markers: hopeful.map(one => names[one.marker]), repeat_markers }
}

fn is_disputed(trio: Trio, marker: Marker, origins: Origins) -> Bool {
  :called(child) = trio.seedling[marker] else return false
  :called(mother) = trio.mother[marker] else return false
  not child.shares_a_letter_with(mother)
    or (not origins.is_empty() and origins.explain(trio, marker) == false)
}

// An origin that the extra markers have to be able to confirm.
table Target | verdict: Verdict {
  cross      | :true_cross
  selfing    | :self_pollination
}

// A marker that could be added for a seedling, with its parents' letters there.
data Spare { marker: Marker, mother: Genotype, father: Genotype }

fn spare(trio: Trio, marker: Marker) -> Spare? {
  if trio.seedling[marker] is :called(_) { return none }
  :called(mother) = trio.mother[marker] else return none
  :called(father) = trio.father[marker] else return none
  Spare { marker, mother, father }
}

// How well a marker tells a cross from a self.
type Power = always_tells | may_tell | never_tells

fn Spare.power(self) -> Power {
  if not @mother.shares_a_letter_with(@father) { return :always_tells }
  if @mother == @father { :never_tells } else { :may_tell }
}

// The reading that says the least, of those that a seedling of this origin could have.
fn Spare.least_telling(self, target: Target) -> Genotype {
  claim result.could_come_from(@mother, if target == :cross { @father } else { @mother })
  claim if @power() != :always_tells {
    result.could_come_from(@mother, @father) and result.could_come_from(@mother, @mother)
  }

  if @father.has(@mother.low) { return Genotype(@mother.low, @mother.low) }
  if @father.has(@mother.high) { return Genotype(@mother.high, @mother.high) }
  match target {
    :cross => Genotype(@mother.low, @father.low)
    :selfing => Genotype(@mother.low, @mother.low)
  }
}

// Returns how many of the spares, taken in order, would confirm each target even with the least
// telling readings, or none if all of them together might not.
fn count_needed(
  evidence: Evidence,
  spares: [Spare],
  targets: [Target],
  thresholds: Thresholds,
) -> Size? {
  if targets.is_empty() { return none }

  var forecasts = targets.map(target => (target, evidence))
  for index, one in spares {
    for edit (target, forecast) in forecasts {
      forecast.add(:called(one.least_telling(target)), :called(one.mother), :called(one.father))
    }

    if forecasts.all(((target, forecast)) => judge(forecast, thresholds) == target.verdict) {
      return index + 1
    }
  }

  none
}
