import ./helpers { evidence_of, row }

test "each count has its own markers" {
  seedling = "AG AA GG AA AG AG AA AC"
  mother = "AA AA AA AA AG AA AG AA"
  father = "GG GG GG AA GG -- GG AG"
  expect evidence_of(seedling, mother, father) == Evidence {
    against_mother: Tally { count: 1, out_of: 8 },
    against_father: Tally { count: 2, out_of: 7 },
    against_self: Tally { count: 4, out_of: 8 },
    against_cross: Tally { count: 4, out_of: 7 },
    cross_only: Tally { count: 1, out_of: 4 },
    self_only: Tally { count: 2, out_of: 5 },
  }
}

test "a missing reading counts for nothing, and leaves the other two to be compared" {
  expect evidence_of("-- _", "AA AA", "GG*2") == Evidence {}
  expect evidence_of("AG AG", "-- _", "GG CC")
    == Evidence { against_father: Tally { count: 1, out_of: 2 } }
}

test "a marker that isn't listed counts for nothing" {
  (seedling, mother, father) = (row("GG AG"), row("AA AA"), row("GG GG"))
  expect Trio { seedling, mother, father }.evidence([1]) == evidence_of("AG", "AA", "GG")
}

test "a marker could tell the cross from selfing just when some seedling would show it" {
  pairs = ["AA", "AC", "AG", "AT", "CC", "CG", "CT", "GG", "GT", "TT"]
  for mother in pairs {
    for father in pairs {
      all = pairs.map(seedling => evidence_of(seedling, mother, father))
      for one in all {
        expect (one.cross_only.out_of == 1) == all.any(other => other.cross_only.count == 1)
        expect (one.self_only.out_of == 1) == all.any(other => other.self_only.count == 1)
      }
    }
  }
}
