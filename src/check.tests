import ./helpers { batch_of }

const mother = ("M", "AA*5 CC*7")
const father = ("F", "GG*5 CC*7")

fn verdicts(batch: Batch) -> List<Verdict> { check(batch).findings.map(finding => finding.verdict) }

test "every sample gets a verdict, in order" {
  batch =
    batch_of([mother, ("a M F", "AG*5 CC*6 --"), ("b M F", "AA*5 CC*7"), father, ("X", "TT*12")])
  findings = check(batch).findings
  expect findings.map(finding => finding.sample) == ["M", "a", "b", "F", "X"]
  expect verdicts(batch) == [:parent, :true_cross, :self_pollination, :parent, :no_pedigree]
  expect findings.map(finding => finding.markers_read) == [12, 11, 12, 12, 12]
  expect findings[0].offspring == Tally { count: 1, out_of: 2 }
  expect findings[3].offspring == Tally { count: 1, out_of: 2 }
  expect findings[1].evidence?.against_cross == Tally { count: 0, out_of: 11 }
}

test "an empty batch has an empty report" { expect verdicts(Batch.new([])) == [] }

test "a seedling that is also a parent keeps its own verdict" {
  batch = batch_of([mother, father, ("a M F", "AG*5 CC*7"), ("b M a", "AG*3 AA*2 CC*7")])
  expect verdicts(batch) == [:parent, :parent, :true_cross, :true_cross]
  expect check(batch).findings[2].offspring == Tally { count: 1, out_of: 1 }
}

test "a mother that four seedlings rule out is suspected herself" {
  expect verdicts(batch_of([mother, father, ("s*4 M F", "GT*5 CC*7")]))[..3]
    == [:mix_up(:not_mother_of_seedlings), :parent, :mix_up(:not_from_mother)]
  expect verdicts(batch_of([mother, father, ("s*3 M F", "GT*5 CC*7")]))[0] == :parent
}

test "a mother isn't suspected if a seedling vouches for her, or half don't rule her out" {
  others = each(("t M F", "AG*5 CC*7"), ("t M F", "AA*5 CC*7"), ("t*4 M F", "AT*5 CC*7"))
  expect verdicts(batch_of([mother, father, ("s*4 M F", "GT*5 CC*7"), others]))[0] == :parent
}

test "seedlings that weren't read don't clear a mother that the rest rule out" {
  unread = ("t*4 M F", each("--*12", "_*12", "_*9 CC*3"))
  expect verdicts(batch_of([mother, father, ("s*4 M F", "GT*5 CC*7"), unread]))[0]
    == :mix_up(:not_mother_of_seedlings)
}

test "a seedling that its own seedlings rule out isn't among its parents' true crosses" {
  batch = batch_of([mother, father, ("a M F", "AG*5 CC*7"), ("b*4 a F", "TT*12")])
  findings = check(batch).findings
  expect findings[2].verdict == :mix_up(:not_mother_of_seedlings)
  expect findings[0].offspring == Tally { count: 0, out_of: 1 }
  expect findings[1].offspring == Tally { count: 0, out_of: 5 }
}
