import ./check { Report, check }
import ./helpers { batch_of }
import ./tray { TraySize, Well }

// Two unrelated families, whose seedlings are a1, a2 and so on, and b1, b2 and so on.
const mother_a = "AA*5 CC*7"
const father_a = "GG*5 CC*7"
const cross_a = "AG*5 CC*7"
const mother_b = "TT*5 AA*7"
const father_b = "CC*5 AA*7"
const cross_b = "CT*5 AA*7"

const parents: [(Str, Str)] = [
  ("MA", mother_a),
  ("FA", father_a),
  ("MB", mother_b),
  ("FB", father_b),
]

// Each tray lists its wells' labels row by row, with _ for an empty well.
fn checked(
  samples: [(Str, Str)],
  size: Str,
  trays: [Str],
  thresholds: Thresholds = Thresholds {},
) -> Report {
  tray_size = TraySize.read(size) else panic("not a size")
  var batch = batch_of(samples, tray_size)
  for number, labels in trays {
    for index, label in labels.words().list() {
      well = Well { row: index / tray_size.columns, column: index % tray_size.columns }
      if label != "_" { batch.add_position(label, "T{number + 1}", well) }
    }
  }

  check(batch, thresholds)
}

fn Report.suspects(self) -> List<Text> {
  @rotations.tests.filter(one => one.is_suspected).map(one => one.tray)
}

fn Report.verdict(self, sample: Str) -> Verdict {
  (@findings.first_where(finding => finding.sample == sample) else panic("no such sample")).verdict
}

test "a turned tray is reported, and its samples keep their labels and their own counts" {
  samples = parents
    + [("a*4 MA FA", cross_b), ("b*2 MB FB", cross_a), ("c*2 MB FB", cross_a), ("d MA FA", cross_a)]
  report = checked(samples, "2x4", ["a1 a2 a3 a4 b1 b2 c1 c2", "d"])
  expect report.rotations.tests == [
    TrayTest { tray: "T1", turn: :half, compared: 8, troubled: 8, better: 8, is_suspected: true },
    TrayTest { tray: "T2", turn: :half, compared: 1, worse: 1 },
  ]

  first = report.findings[4]
  expect first.sample == "a1" and first.verdict == :mix_up(:rotated_tray)
  expect first.likely_identity == "c2" and first.evidence?.against_mother.count == 12
  expect report.verdict("d") == :true_cross and report.verdict("MB") == :parent
}

test "a seedling that only got its sibling's readings is suspected too" {
  samples = parents + [("a*2 MA FA", cross_b), ("b*2 MB FB", cross_a), ("c*4 MA FA", cross_a)]
  report = checked(samples, "2x4", ["a1 a2 c1 c2 c3 c4 b1 b2"])
  expect report.verdict("c1") == :mix_up(:rotated_tray)
}

test "a correct tray, a swapped pair or a tray of strays isn't a rotation" {
  (first, rest, last) = each(
    (cross_a, cross_a, cross_b),
    (cross_b, cross_a, cross_a),
    ("AT*5 CC*7", "AT*5 CC*7", cross_b),
  )
  samples = parents + [("a MA FA", first), ("c*6 MA FA", rest), ("b MB FB", last)]
  expect checked(samples, "2x4", ["a c1 c2 c3 c4 c5 c6 b"]).suspects() == []
}

test "a turn has to mend more than it breaks" {
  samples = parents
    + [("a*2 MA FA", cross_b), ("b*2 MB FB", cross_a), ("c MA FA", cross_a), ("d MB FB", cross_b)]
  report = checked(samples, "2x3", ["a1 a2 c d b1 b2"])
  expect report.rotations.tests
    == [TrayTest { tray: "T1", turn: :half, compared: 6, troubled: 4, better: 4, worse: 2 }]
}

test "a turn has to explain half of the trouble" {
  samples = parents + [("a*2 MA FA", cross_b), ("b*2 MB FB", cross_a), ("x*6 MA FA", "TT*12")]
  expect checked(samples, "1x8", ["a1 a2 x1 x2 x3 x4 b1 b2"]).suspects() == ["T1"]
  expect checked(samples, "1x10", ["a1 a2 x1 x2 x3 x4 x5 x6 b1 b2"]).suspects() == []
}

test "parents that swapped places with their own seedlings give the turn away" {
  samples = [
    ("MA", cross_a),
    ("FA", cross_a),
    ("a*4 MA FA", cross_a),
    ("y MA FA", father_a),
    ("z MA FA", mother_a),
  ]
  report = checked(samples, "2x4", ["MA FA a1 a2 a3 a4 y z"])
  expect report.suspects() == ["T1"] and report.findings[0].likely_identity == "z"
}

test "a turned tray of parents holds their seedlings, and isn't blamed on the seedlings' tray" {
  samples = [
    ("MA", mother_b),
    ("FA", father_b),
    ("MB", mother_a),
    ("FB", father_a),
    ("a*4 MA FA", cross_a),
    ("b*4 MB FB", cross_b),
  ]
  report = checked(samples, "1x4", ["a1 a2 b1 b2", "a3 a4 b3 b4", "MA FA FB MB"])
  expect report.suspects() == ["T3"]
  expect report.verdict("FA") == :mix_up(:rotated_tray)
  expect report.verdict("a1") == :undecided(:parent_on_rotated_tray)
}

test "a second turned tray is found once the parents' turn is assumed" {
  samples = [
    ("MA", cross_a),
    ("FA", cross_a),
    ("MB", mother_b),
    ("FB", father_b),
    ("a*4 MA FA", cross_a),
    ("y MA FA", father_a),
    ("z MA FA", mother_a),
    ("c*2 MA FA", cross_b),
    ("b*2 MB FB", cross_a),
  ]
  report = checked(samples, "2x4", ["c1 c2 _ _ _ _ b1 b2", "MA FA a1 a2 a3 a4 y z"])
  expect report.suspects() == ["T1", "T2"]
}

test "a sample across from an empty well has no likely identity" {
  samples = parents + [("a*2 MA FA", cross_b), ("b*2 MB FB", cross_a), ("c MA FA", "--*12")]
  report = checked(samples, "2x3", ["c a1 a2 b1 b2 _"])
  expect report.verdict("c") == :mix_up(:rotated_tray)
    and report.findings[8].likely_identity is none
}

test "a turn breaks the seedlings that are confirmed by a well that it would have left empty" {
  samples = parents + [("a*2 MA FA", cross_b), ("b*2 MB FB", cross_a), ("c*4 MA FA", cross_a)]
  report = checked(samples, "2x6", [each("c1 c2 c3 c4 a1 a2 b1 b2", "_ _ _ MA a1 a2 b1 b2")])
  expect report.suspects() == [] and report.verdict("c1") == :true_cross
}

test "a square tray may have had a quarter turn, which leaves its middle well alone" {
  samples = parents
    + [("a*2 MA FA", cross_b), ("b*2 MB FB", cross_a), ("c MA FA", cross_a), ("d*4 MB FB", cross_b)]
  report = checked(samples, "3x3", ["a1 a2 b1 d1 c b2 d2 d3 d4"])
  expect report.suspects() == ["T1"] and report.rotations.tests[0].turn == :clockwise
  expect report.verdict("c") == :true_cross and report.findings[6].likely_identity == "a1"
}

test "a turned tray doesn't cost the markers that expose it" {
  samples = [
    ("M", mother_a),
    ("F", father_a),
    ("G", "GG*5 TT*2 CC*5"),
    ("a*4 M F", "AG*5 CT*2 CC*5"),
    ("b*4 M G", cross_a),
  ]
  report = checked(samples, "2x4", ["a1 a2 a3 a4 b1 b2 b3 b4"])
  expect report.suspects() == ["T1"] and report.panel.dropped == []
}

test "a turn is found though a misread parent leaves a mismatch in every seedling" {
  samples = [
    ("MA", mother_a),
    ("FA", "GG*5 CC*6 TT"),
    ("MB", mother_b),
    ("FB", "CC*5 AA*6 GG"),
    ("a*4 MA FA", cross_b),
    ("b*4 MB FB", cross_a),
  ]
  expect checked(samples, "2x4", ["a1 a2 a3 a4 b1 b2 b3 b4"]).suspects() == ["T1"]
}

test "a wrong father isn't blamed on a turn that would put two seedlings in the parents' place" {
  samples = [("MA", mother_a), ("FA", father_b), ("a*10 MA FA", cross_a)]
  report = checked(samples, "2x6", ["MA FA a1 a2 a3 a4 a5 a6 a7 a8 a9 a10"])
  expect report.suspects() == [] and report.verdict("a1") == :stray_pollen
}

test "a wrong father isn't blamed on a turn that would put one seedling in a parent's place" {
  samples = [("MA", mother_a), ("FA", "TT*5 CC*7"), ("a*7 MA FA", cross_a)]
  report = checked(samples, "2x4", ["{each("MA", "FA")} a1 a2 a3 a4 a5 a6 a7"])
  expect report.suspects() == [] and report.verdict("a1") == :stray_pollen
}

test "a few strays aren't mended by a turn that would make one of them the mother" {
  (mother, father, cross) = ("AA*12", "GG*8 AA*4", "AG*8 AA*4")
  samples = [("M", mother), ("F", father), ("a*4 M F", cross), ("x*5 M F", "AA*4 AG*8")]
  report = checked(samples, "2x5", ["M a1 a2 a3 a4 x1 x2 x3 x4 x5"])
  expect report.suspects() == [] and report.verdict("a1") == :true_cross
}

test "strays aren't mended by a turn that only puts their mother in doubt" {
  samples = [
    ("MA", mother_a),
    ("FA", father_a),
    ("MB", "AA*5 CC*6 TT"),
    ("FB", "GG*5 CC*6 TT"),
    ("a*4 MA FA", "AT*5 CC*7"),
    ("b*4 MB FB", "AT*5 CC*6 TT"),
  ]
  expect checked(samples, "2x4", ["a1 a2 a3 a4 b1 b2 b3 b4"]).suspects() == []
}

test "a turn that faulty markers hid is found once they're dropped" {
  samples = [
    ("MA", "AA*5 CC*7 CC*3"),
    ("FA", "GG*5 CC*7 CC*3"),
    ("MB", "TT*5 AA*7 CC*3"),
    ("FB", "CC*5 AA*7 CC*3"),
    ("a*2 MA FA", "CT*5 AA*7 TT*3"),
    ("b*2 MB FB", "AG*5 CC*7 TT*3"),
    ("x*4 MA FA", "AG*5 CC*7 TT CC CC"),
    ("y*4 MA FA", "AG*5 CC*7 CC TT TT"),
  ]
  report = checked(samples, "1x4", ["a1 a2 b1 b2"])
  expect report.panel.dropped.map(dropped => dropped.marker) == ["m13", "m14", "m15"]
  expect report.suspects() == ["T1"] and report.verdict("a1") == :mix_up(:rotated_tray)
}

test "a turn that only a dropped marker speaks for isn't suspected" {
  samples = [
    ("M", "AA*5 CC*7 CC"),
    ("F", "GG*5 CC*7 CC"),
    ("G", "GG*5 CC*7 TT"),
    ("a*2 M F", "AG*5 CC*7 CT"),
    ("b*2 M G", "AG*5 CC*7 CC"),
  ]
  expect checked(samples, "1x4", ["a1 a2 b1 b2"]).suspects() == ["T1"]

  report = checked(samples[..] + [("x*4 M F", "AG*5 CC*7 GG")], "1x4", ["a1 a2 b1 b2"])
  expect report.panel.dropped.map(dropped => dropped.marker) == ["m13"]
  expect report.suspects() == [] and report.verdict("a1") == :true_cross
}

test "a plant on a turned tray isn't named as a source of pollen, or as another cross's parent" {
  samples = parents
    + [("a*2 MA FA", cross_b), ("b*2 MB FB", cross_a), ("X", "TT*5 CC*7"), ("t X FA", "GT*5 CC*7")]
    + [("Y", "--*12"), ("stray MA FA", "AT*5 CC*7"), ("swapped MA FA", "GT*5 CC*7")]
  is_on_tray = each(false, true)
  report = checked(samples, "1x6", ["{if is_on_tray { "X" } else { "_" }} a1 a2 b1 b2 Y"])
  expect report.suspects() == ["T1"]
  for finding in report.findings.last_items(2) {
    expect finding.also_fits.any(one => one.mother == "X" or one.father == "X") == not is_on_tray
  }
}

test "seedlings of a parent on a turned tray don't count against a marker" {
  samples = parents
    + [("a*2 MA FA", cross_b), ("b*2 MB FB", cross_a), ("X", "GG*5 TT CC*6"), ("t*4 MA X", cross_a)]
  expect checked(samples, "1x6", ["_ a1 a2 b1 b2 _"]).panel.dropped.map(one => one.marker) == ["m6"]

  report = checked(samples, "1x6", ["X a1 a2 b1 b2 _"])
  expect report.suspects() == ["T1"] and report.panel.dropped == []
}

test "a cross is still tried for a mix-up when all of its own seedlings are on a turned tray" {
  samples = parents + [("a*2 MA FA", cross_b), ("b*2 MB FB", cross_a), ("s MA FA", cross_b)]
  report = checked(samples, "1x4", ["a1 a2 b1 b2"])
  expect report.suspects() == ["T1"]
  expect report.findings[8].also_fits.map(one => "{one.mother} x {one.father}") == ["MB x FB"]
}

test "a turn that explains the trouble isn't hidden by one that mends as many but doesn't" {
  samples = parents + [("a*2 MA FA", "GG*12"), ("b*2 MB FB", cross_a), ("c MB FB", "GG*12")]
  report = checked(samples, "3x3", ["a1 a2 b1 _ _ _ _ b2 c"], Thresholds { min_samples: 1 })
  expect report.rotations.tests == [
    TrayTest {
      tray: "T1",
      turn: :clockwise,
      compared: 2,
      troubled: 2,
      better: 1,
      is_suspected: true,
    },
  ]
}
