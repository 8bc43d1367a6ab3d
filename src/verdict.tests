import ./helpers { evidence_of }

fn verdict_of(seedling: Str, mother: Str, father: Str) -> Verdict {
  judge(evidence_of(seedling, mother, father), Thresholds {})
}

// These parents differ at five markers of twelve.
fn in_small_family(seedling: Str) -> Verdict { verdict_of(seedling, "AA*5 CC*7", "GG*5 CC*7") }

test "each origin gets its verdict" {
  expect in_small_family("AG*5 CC*7") == :true_cross
  expect in_small_family("AA*5 CC*7") == :self_pollination
  expect in_small_family("AG*2 AA*3 CT*2 CC*5") == :stray_pollen
  expect in_small_family("AG*5 TT*3 CC*4") == :mix_up(:not_from_mother)
}

test "the father's own sample is a mix-up" {
  expect in_small_family("GG*5 CC*7") == :mix_up(:not_from_mother)
}

test "a cross or a self needs three distinguishing markers" {
  expect in_small_family("AG*3 --*2 CC*7") == :true_cross
  expect in_small_family("AA*3 --*2 CC*7") == :self_pollination
  expect verdict_of(each("AG*2 CC*50", "AA*2 CC*50"), "AA*2 CC*50", "GG*2 CC*50")
    == :undecided(:too_few_distinguishing)
}

test "any verdict needs ten markers" {
  expect in_small_family(each("AG*5 CC*4 --*3", "GG*9 --*3", "--*12"))
    == :undecided(:too_few_markers)
}

test "without the father's readings, only a mix-up can be seen" {
  expect verdict_of(each("AG*12", "AA*12"), "AA*12", "--*12") == :undecided(:too_few_markers)
  expect verdict_of("GG*12", "AA*12", "--*12") == :mix_up(:not_from_mother)
}

test "a mismatch with the father counts, though the mother wasn't read at that marker" {
  (mother, father) = ("AA*5 CC*7 _*20", "GG*5 CC*7 GG*20")
  expect verdict_of("AG*5 CC*7 AA*20", mother, father) == :stray_pollen
  expect verdict_of("AG*5 CC*7 AA AG*19", mother, father) == :undecided(:conflicting_markers)
  expect verdict_of("AG*5 CC*7 AG*20", mother, father) == :true_cross
  expect verdict_of("AA*5 CC*7 AA*20", mother, father) == :self_pollination
}

test "a mismatch or two neither accepts nor condemns" {
  expect in_small_family(each("AG*5 CT CC*6", "AG*5 CT*2 CC*5", "AG*5 TT CC*6", "AA*5 CT CC*6"))
    == :undecided(:conflicting_markers)
}

test "a stray that mismatches its mother once may be a mix-up" {
  expect in_small_family("AT*5 TT CC*6") == :undecided(:stray_or_mix_up)
}

test "three mismatches in a hundred are put down to reading errors" {
  (mother, father) = ("AA*40 CC*60", "GG*40 CC*60")
  expect verdict_of("AG*40 CT*3 CC*57", mother, father) == :true_cross
  expect verdict_of("AG*40 CT*4 CC*56", mother, father) == :undecided(:conflicting_markers)
  expect verdict_of("AG*40 CT*6 CC*54", mother, father) == :stray_pollen
}

test "a few misreadings on a large panel don't make a self into a cross" {
  expect verdict_of("AG*5 AA*495", "AA*500", "AG*500") == :undecided(:too_few_distinguishing)
}

test "close relatives are told apart on a large panel" {
  (mother, father) = ("AA*20 CC*980", "GG*20 CC*980")
  expect verdict_of("AG*20 CC*980", mother, father) == :true_cross
  expect verdict_of("AA*20 CC*980", mother, father) == :self_pollination
  expect verdict_of("AG*10 AA*10 CC*980", mother, father) == :stray_pollen
}

test "markers that point both ways cancel" {
  (mother, father) = ("AA*5 CC*95", "GG*5 CC*95")
  expect verdict_of(each("AG*3 AA*2 CC*95", "AG*2 AA*3 CC*95"), mother, father)
    == :undecided(:too_few_distinguishing)
  expect verdict_of("AG*4 AA CC*95", mother, father) == :true_cross
  expect verdict_of("AG AA*4 CC*95", mother, father) == :self_pollination
}

test "parents need not be inbred" {
  (mother, father) = ("AG*6 AA*6", "AA*6 AG*6")
  expect verdict_of("AA*3 AG*6 AA*3", mother, father) == :true_cross
  expect verdict_of("GG*3 AG*3 AA*6", mother, father) == :self_pollination
}
