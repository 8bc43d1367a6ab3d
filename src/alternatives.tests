import ./check { check }
import ./helpers { batch_of }

const plants: [(Str, Str)] = [("M", "AA*5 CC*7"), ("F", "GG*5 CC*7"), ("X", "TT*5 CC*7")]

// Explains the last sample.
fn explanation(samples: [(Str, Str)]) -> Explanation {
  finding = check(batch_of(samples)).findings.last() else panic("no samples")
  Explanation { verdict: finding.verdict, also_fits: finding.also_fits }
}

fn cross(mother: Str, father: Str) -> Cross { Cross { mother, father } }

test "stray pollen is traced to each plant that could have shed it" {
  expect explanation(plants + [("Y", "CT*5 CC*7"), ("s M F", "AT*5 CC*7")])
    == Explanation { verdict: :stray_pollen, also_fits: [cross("M", "X"), cross("M", "Y")] }
  expect explanation(plants + [("s M F", "AC*5 CC*7")]) == Explanation { verdict: :stray_pollen }
}

test "another origin gets the same allowance for reading errors" {
  family: [(Str, Str)] = [("M", "AA*40 CC*60"), ("F", "GG*40 CC*60"), ("X", "TT*40 CC*60")]
  expect explanation(family + [("s M F", "AT*40 CG*3 CC*57")]).also_fits == [cross("M", "X")]
  expect explanation(family + [("s M F", "AT*40 CG*4 CC*56")]).also_fits == []
}

test "another seedling isn't a source of pollen, unless it's a parent too" {
  others = [("t X F", "GT*5 CC*7"), (each("u M t", "u t M"), "AG*5 CC*7")]
  stray = [("s M F", "AT*5 CC*7")]
  expect explanation(plants + others[..1] + stray).also_fits == [cross("M", "X")]
  expect explanation(plants + others + stray).also_fits == [cross("M", "X"), cross("M", "t")]
}

test "a mix-up is traced to the cross that it fits" {
  expect explanation(plants + [("t X F", "GT*5 CC*7"), ("s M F", "GT*5 CC*7")])
    == Explanation { verdict: :mix_up(:not_from_mother), also_fits: [cross("X", "F")] }
}

test "a sample from another family is a mix-up, though it fits the mother by chance" {
  relatives = [("P", "AA*3 CC*9"), ("Q", "TT*3 AA*2 CC*7"), ("t P Q", "AT*3 AC*2 CC*7")]
  expect explanation(plants[..2] + relatives + [("s M F", "AT*3 AC*2 CC*7")])
    == Explanation { verdict: :mix_up(:fits_another_cross), also_fits: [cross("P", "Q")] }
}

test "another cross settles a doubt between stray pollen and a mix-up" {
  relatives = [("P", "AA*5 TT CC*6"), ("Q", "CC*5 TT CC*6"), ("t P Q", "AC*5 TT CC*6")]
  expect explanation(plants + relatives + [("s M F", "AC*5 TT CC*6")])
    == Explanation { verdict: :mix_up(:fits_another_cross), also_fits: [cross("P", "Q")] }
}

test "the stated parents, the other way round, aren't another cross" {
  family = [("M", "AA*20 CC*980"), ("F", "GG*20 CC*980"), ("t F M", "AG*20 CC*980")]
  expect explanation(family[..] + [("s M F", "AG*10 AA*10 CC*980")])
    == Explanation { verdict: :stray_pollen }
}

test "a true cross needs no other explanation" {
  expect explanation(plants + [("twin", "GG*5 CC*7"), ("s M F", "AG*5 CC*7")])
    == Explanation { verdict: :true_cross }
}
