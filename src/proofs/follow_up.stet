// Why markers that are said to settle a seedling do.
//
// The forecast adds the least telling reading at each chosen marker. Any correct readings there
// give the same counts, except that more markers may be in favor, and that can't undo a verdict.
part of follow_up

// Each is a different marker in use that could be added, with its parents' letters there.
spec fn are_spares(spares: [Spare], trio: Trio, markers: [Marker]) -> Bool {
  (every one in spares {
    markers.has(one.marker)
      and could_be_added(trio, one.marker)
      and trio.mother.get(one.marker) == :called(one.mother)
      and trio.father.get(one.marker) == :called(one.father)
  })
    and every i in 0..spares.size {
      every j in 0..i { spares[j].marker != spares[i].marker }
    }
}

// How correct readings at the chosen markers change the counts, apart from those in favor.
spec fn has_grown(after: Evidence, before: Evidence, chosen: [Spare], target: Target) -> Bool {
  after.against_mother.out_of == before.against_mother.out_of + chosen.size
    and after.against_father.out_of == before.against_father.out_of + chosen.size
    and after.against_self.out_of == before.against_self.out_of + chosen.size
    and after.against_cross.out_of == before.against_cross.out_of + chosen.size
    and after.cross_only.out_of
      == before.cross_only.out_of
        + chosen.count(one => one.father.has_a_letter_missing_from(one.mother))
    and after.self_only.out_of
      == before.self_only.out_of
        + chosen.count(one => one.mother.has_a_letter_missing_from(one.father))
    and after.against_mother.count == before.against_mother.count
    and if target == :cross {
      after.against_father.count == before.against_father.count
        and after.against_cross.count == before.against_cross.count
        and after.self_only.count == before.self_only.count
    } else {
      after.against_self.count == before.against_self.count
        and after.cross_only.count == before.cross_only.count
    }
}

spec fn Target.in_favor(self, evidence: Evidence) -> Int {
  if self == :cross { evidence.cross_only.count } else { evidence.self_only.count }
}

// The markers that are in favor whichever letters the seedling has.
spec fn sure_to_tell(chosen: [Spare]) -> Int {
  chosen.count(one => not one.mother.shares_a_letter_with(one.father))
}

spec fn is_forecast(forecast: Evidence, before: Evidence, chosen: [Spare], target: Target) -> Bool {
  forecast.has_no_negatives()
    and has_grown(forecast, before, chosen, target)
    and target.in_favor(forecast) == target.in_favor(before) + sure_to_tell(chosen)
}

spec fn is_forecast_to_show(
  target: Target,
  before: Evidence,
  chosen: [Spare],
  thresholds: Thresholds,
) -> Bool {
  any forecast: Evidence {
    is_forecast(forecast, before, chosen, target) and target.is_shown_by(forecast, thresholds)
  }
}

proof fn the_named_markers_confirm(
  chosen: [Spare],
  extra_markers: [Text],
  target: Target,
  trio: Trio,
  markers: [Marker],
  names: [Text],
  before: Evidence,
  thresholds: Thresholds,
) {
  require is_selection(markers, names.size), are_distinct(names), are_spares(chosen, trio, markers)
  require extra_markers.size == chosen.size
  require every i, one in chosen { names.get(one.marker) == extra_markers[i] }
  require trio.is_counted_by(before, markers),
    is_forecast_to_show(target, before, chosen, thresholds)

  claim would_confirm(extra_markers, target, trio, markers, names, thresholds)

  prove every readings: List<Reading> {
    every after: Evidence {
      later = Trio { ..trio, seedling: readings }
      if is_reread(later, trio, extra_markers, target, markers, names)
          and later.is_counted_by(after, markers) {
        target.is_shown_by(after, thresholds)
      }
    }
  } by {
    later = Trio { ..trio, seedling: readings }
    if is_reread(later, trio, extra_markers, target, markers, names)
        and later.is_counted_by(after, markers) {
      readings_match_the_forecast(chosen, target, trio, later, markers, before, after)
    }
  }
}

spec fn is_chosen(marker: Marker, chosen: [Spare]) -> Bool {
  any one in chosen { one.marker == marker }
}

proof fn readings_match_the_forecast(
  chosen: [Spare],
  target: Target,
  trio: Trio,
  later: Trio,
  markers: [Marker],
  before: Evidence,
  after: Evidence,
) {
  require every i in 0..markers.size {
    every j in 0..i { markers[j] < markers[i] }
  }

  require are_spares(chosen, trio, markers),
    later.mother == trio.mother,
    later.father == trio.father
  require every one in chosen { target.fits(later, one.marker) }
  require every m in markers {
    is_chosen(m, chosen) or later.seedling.get(m) == trio.seedling.get(m)
  }

  require trio.is_counted_by(before, markers), later.is_counted_by(after, markers)

  claim has_grown(after, before, chosen, target)
  claim target.in_favor(after) >= target.in_favor(before) + sure_to_tell(chosen)

  prove after.against_mother.out_of == before.against_mother.out_of + chosen.size by {
    count_grows(markers, chosen, m => trio.has_pair(m), m => later.has_pair(m))
  }

  prove after.against_father.out_of == before.against_father.out_of + chosen.size by {
    count_grows(
      markers,
      chosen,
      m => trio.has_pair_with_father(m),
      m => later.has_pair_with_father(m),
    )
  }

  prove after.against_cross.out_of == before.against_cross.out_of + chosen.size by {
    count_grows(markers, chosen, m => trio.has_all(m), m => later.has_all(m))
  }

  prove after.against_mother.count == before.against_mother.count by {
    count_grows(
      markers,
      chosen,
      m => trio.has_pair(m) and not trio.fits_mother(m),
      m => later.has_pair(m) and not later.fits_mother(m),
    )
  }

  prove after.cross_only.out_of
      == before.cross_only.out_of
        + chosen.count(one => one.father.has_a_letter_missing_from(one.mother)) by {
    count_grows(
      markers,
      chosen,
      m => trio.has_all(m) and differs(trio.father, trio.mother, m),
      m => later.has_all(m) and differs(later.father, later.mother, m),
    )
  }

  prove after.self_only.out_of
      == before.self_only.out_of
        + chosen.count(one => one.mother.has_a_letter_missing_from(one.father)) by {
    count_grows(
      markers,
      chosen,
      m => trio.has_all(m) and differs(trio.mother, trio.father, m),
      m => later.has_all(m) and differs(later.mother, later.father, m),
    )
  }

  prove if target == :cross { after.against_father.count == before.against_father.count } by {
    count_grows(markers, chosen, m => trio.excludes_father(m), m => later.excludes_father(m))
  }

  prove if target == :cross { after.against_cross.count == before.against_cross.count } by {
    count_grows(
      markers,
      chosen,
      m => trio.has_all(m) and not trio.fits_cross(m),
      m => later.has_all(m) and not later.fits_cross(m),
    )
  }

  prove if target == :selfing { after.against_self.count == before.against_self.count } by {
    count_grows(
      markers,
      chosen,
      m => trio.has_pair(m) and not trio.fits_self(m),
      m => later.has_pair(m) and not later.fits_self(m),
    )
  }

  prove if target == :cross {
    after.cross_only.count >= before.cross_only.count + sure_to_tell(chosen)
  } else {
    after.cross_only.count == before.cross_only.count
  } by {
    count_grows(
      markers,
      chosen,
      m => trio.fits_cross(m) and not trio.fits_self(m),
      m => later.fits_cross(m) and not later.fits_self(m),
    )
  }

  prove if target == :selfing {
    after.self_only.count >= before.self_only.count + sure_to_tell(chosen)
  } else {
    after.self_only.count == before.self_only.count
  } by {
    count_grows(
      markers,
      chosen,
      m => trio.has_all(m) and trio.fits_self(m) and not trio.fits_cross(m),
      m => later.has_all(m) and later.fits_self(m) and not later.fits_cross(m),
    )
  }
}

// If two tests differ only at chosen markers, which all fail the first, those make up the
// difference.
proof fn count_grows(
  markers: [Marker],
  chosen: [Spare],
  before: fn(Marker) -> Bool,
  after: fn(Marker) -> Bool,
) {
  require every i in 0..markers.size {
    every j in 0..i { markers[j] < markers[i] }
  }

  require every i in 0..chosen.size {
    every j in 0..i { chosen[j].marker != chosen[i].marker }
  }

  require every one in chosen { markers.has(one.marker) and not before(one.marker) }
  require every m in markers { is_chosen(m, chosen) or before(m) == after(m) }

  claim markers.count(after) == markers.count(before) + chosen.count(one => after(one.marker))

  count_of_chosen(markers, chosen, after)
}

proof fn count_of_chosen(markers: [Marker], chosen: [Spare], test: fn(Marker) -> Bool) {
  require every i in 0..markers.size {
    every j in 0..i { markers[j] < markers[i] }
  }

  require every i in 0..chosen.size {
    every j in 0..i { chosen[j].marker != chosen[i].marker }
  }

  require every one in chosen { markers.has(one.marker) }

  claim markers.count(m => is_chosen(m, chosen) and test(m))
    == chosen.count(one => test(one.marker))

  if chosen.last() is some(last) and markers.find(last.marker) is some(at) {
    rest = chosen[..chosen.size - 1]
    count_of_chosen(markers, rest, test)
    count_differs_at(
      markers,
      at,
      m => is_chosen(m, chosen) and test(m),
      m => is_chosen(m, rest) and test(m),
    )
  }
}
