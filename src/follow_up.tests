import ./check { Finding, check }
import ./helpers { batch_of }

fn finding_for(seedling: Str, mother: Str, father: Str, thresholds: Thresholds) -> Finding {
  check(batch_of([("s M F", seedling), ("M", mother), ("F", father)]), thresholds).findings[0]
}

fn follow_up(seedling: Str, mother: Str, father: Str) -> FollowUp? {
  finding_for(seedling, mother, father, Thresholds {}).follow_up
}

test "just enough markers are named, at which the parents share no letter" {
  expect follow_up("CC*10 _*6", "CC*10 AA*6", "CC*10 AA AG GG GG CT GG")
    == FollowUp { extra_markers: ["m13", "m14", "m15"], would_settle: true }
  expect follow_up("CC*10 AG*2 _*3", "CC*10 AA*5", "CC*10 GG*5")
    == FollowUp { extra_markers: ["m13"], would_settle: true }
}

test "a marker that has failed is only named if no other is as good" {
  expect follow_up("CC*10 -- -- _*3", "CC*10 AA*5", "CC*10 GG*4 AG")?.extra_markers
    == ["m13", "m14", "m11"]
}

test "other markers make up the number, for a seedling with too few" {
  expect follow_up("CC*5 AG*3 _*5", "CC*5 AA*8", "CC*5 GG*3 AA*4 GG")
    == FollowUp { extra_markers: ["m13", "m9"], would_settle: true }
}

test "markers at which the parents share a letter only might settle it" {
  expect follow_up("CC*10 _*5", "CC*10 AA*5", "CC*10 AA AG AG GG --")
    == FollowUp { extra_markers: ["m14", "m12", "m13"], would_settle: false }
}

test "markers named for a chance make up the number, for a seedling with too few" {
  expect follow_up("_*10 CC*2", "AA*3 CC*9", "AG*3 CC*9")?.extra_markers.size == 10
}

test "no chance is offered if the spare markers are too few for any verdict" {
  expect follow_up("CC*2 _*5", "CC*2 AA*5", "CC*2 GG*5") == FollowUp {}
  expect follow_up("CC*10 _*2", "CC*10 AA*2", "CC*10 GG*2") == FollowUp {}
}

test "nothing is named if the parents are alike at every spare marker" {
  expect follow_up("CC*10 _*3", "CC*10 AG*3", "CC*10 GA*3") == FollowUp {}
}

test "a mismatch is worth repeating, and enough extra markers would excuse it" {
  expect follow_up("AG*5 CT CC*26 _*5", "AA*5 CC*32", "GG*5 CC*32")
    == FollowUp { extra_markers: ["m33", "m34"], would_settle: true, repeat_markers: ["m6"] }
}

test "a marker that's missing in the father isn't a mismatch to repeat" {
  expect follow_up("CC*10 AG", "CC*10 AA", "CC*10 --") == FollowUp {}
}

test "a mismatch is worth repeating, though a parent that plays no part in it wasn't read" {
  expect follow_up("AA*5 CC*7 CT", "AA*5 CC*8", "GG*5 CC*7 --")?.repeat_markers == ["m13"]
  expect follow_up("AG*5 CC*7 TT", "AA*5 CC*7 --", "GG*5 CC*8")?.repeat_markers == ["m13"]
}

test "if one marker points each way, both are worth repeating" {
  expect follow_up("AG AA CC*10", "AA*2 CC*10", "GG*2 CC*10")?.repeat_markers == ["m1", "m2"]
}

test "between stray pollen and a mix-up, the mismatch with the mother is worth repeating" {
  expect follow_up("AT*5 TT CC*6", "AA*5 CC*7", "GG*5 CC*7") == FollowUp { repeat_markers: ["m6"] }
}

test "in a tie, the markers have to confirm either origin, even one that's ruled out so far" {
  (mother, father) = ("AA*3 AG*34 CC*63 AA*3", "AG*3 AA*34 CC*63 GG*3")
  plan = follow_up("AG*3 GG*3 AA*31 CC*63 _*3", mother, father)
  expect plan?.extra_markers == ["m101", "m102", "m103"] and plan?.would_settle == false

  as_self = batch_of([("s M F", "AG*3 GG*3 AA*31 CC*63 AA*3"), ("M", mother), ("F", father)])
  expect check(as_self).findings[0].verdict == :stray_pollen
}

test "a dropped marker is never named" {
  batch = batch_of([("s*5 M F", "CC*10 -- _*3"), ("M", "CC*10 AA*4"), ("F", "CC*10 GG*4")])
  expect check(batch).findings[0].follow_up?.extra_markers == ["m12", "m13", "m14"]
}

test "a seedling that's settled needs no follow-up" {
  expect follow_up("CC*10 AG*3 _", "CC*10 AA*4", "CC*10 GG*4") is none
}

test "markers aren't said to settle a seedling that its own seedlings rule out" {
  others = [("M", "AA*5 CC*10"), ("F", "GG*5 CC*10"), ("t*4 s F", "_*5 TT*10")]
  seedling = ("s M F", each("AG*2 _*3 CC*10", "AG*5 CC*10"))
  finding = check(batch_of([seedling] + others)).findings[0]
  expect finding.verdict == :mix_up(:not_mother_of_seedlings) and finding.follow_up is none
}

table Pair | letters: Str {
  aa       | "AA"
  ag       | "AG"
  gg       | "GG"
  cc       | "CC"
}

// One marker of a family, with which of each parent's two letters the seedling got.
data Locus { mother: Pair, father: Pair, from_egg: Bool, from_pollen: Bool, is_read: Bool }

fn Locus.seedling(self, is_self: Bool) -> Text {
  pollen_parent = if is_self { @mother } else { @father }
  "{Char(@mother.letters[Int(@from_egg)])}{Char(pollen_parent.letters[Int(@from_pollen)])}"
}

test "markers that are said to settle a seedling do, whichever letters it inherited" (
  loci: [Locus; 12],
  is_self: Bool,
) {
  thresholds = Thresholds { min_markers: 8, min_distinguishing: 4, error_allowance: each(0, 20) }
  mother = loci.map(locus => locus.mother.letters).join(" ")
  father = loci.map(locus => locus.father.letters).join(" ")
  var cells: List<Text> =
    loci.map(locus => if locus.is_read { locus.seedling(is_self) } else { "_" })

  before = check(batch_of([("s M F", cells.join(" ")), ("M", mother), ("F", father)]), thresholds)
  plan = before.findings[0].follow_up else return
  if not plan.would_settle { return }

  for index, locus in loci {
    if plan.extra_markers.has("m{index + 1}") { cells[index] = locus.seedling(is_self) }
  }

  after = check(batch_of([("s M F", cells.join(" ")), ("M", mother), ("F", father)]), thresholds)
  expect after.findings[0].verdict == if is_self { :self_pollination } else { :true_cross }
}

test "if reading every spare marker would settle a seedling, so would reading those that are named" (
  loci: [Locus; 12],
  is_self: Bool,
) {
  thresholds = Thresholds { min_markers: each(8, 12), min_distinguishing: each(1..=8) }
  mother = loci.map(locus => locus.mother.letters).join(" ")
  father = loci.map(locus => locus.father.letters).join(" ")
  all: List<Text> = loci.map(locus => locus.seedling(is_self))
  var cells: List<Text> =
    loci.map(locus => if locus.is_read { locus.seedling(is_self) } else { "_" })

  plan = finding_for(cells.join(" "), mother, father, thresholds).follow_up else return
  for index, cell in all {
    if plan.extra_markers.has("m{index + 1}") { cells[index] = cell }
  }

  in_full = finding_for(all.join(" "), mother, father, thresholds).verdict
  if in_full is :undecided(_) { return }
  expect finding_for(cells.join(" "), mother, father, thresholds).verdict == in_full
}
