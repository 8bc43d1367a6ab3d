import ./check { check }
import ./helpers { batch_of }

const mother = ("M", "AA*5 CC*7")
const father = ("F", "GG*5 CC*7")
const cross = "AG*5 CC*7"

fn dropped(samples: [(Str, Str)]) -> List<DroppedMarker> { check(batch_of(samples)).panel.dropped }

test "a marker that fails in over a fifth of the samples is dropped" {
  failing = ("s*4 M F", "AG*5 CC*6 --")
  expect dropped([mother, father, failing, ("t*13 M F", cross)])
    == [DroppedMarker { marker: "m12", flaw: :often_fails, tally: Tally { count: 4, out_of: 19 } }]
  expect dropped([mother, father, failing, ("t*14 M F", cross)]) == []
}

test "three samples are too few to condemn a marker" {
  expect dropped([mother, father, ("s*3 M F", each("AG*5 CC*6 --", "AG*5 CC*6 TT"))]) == []
}

test "a marker isn't blamed for samples that it wasn't run on, or that had bad DNA" {
  expect dropped([mother, father, ("s*20 M F", each("AG*5 CC*6 _", "AG*5 --*7"))]) == []
}

test "a marker that mismatches in over a tenth of the seedlings is dropped" {
  misread = ("s*4 M F", each("AG*4 TT CC*7", "AG*4 AA CC*7"))
  expect dropped([mother, father, misread, ("t*35 M F", cross)]) == [
    DroppedMarker { marker: "m5", flaw: :often_mismatches, tally: Tally { count: 4, out_of: 39 } },
  ]
  expect dropped([mother, father, misread, ("t*36 M F", cross)]) == []
}

test "a missing reading neither clears a marker nor condemns it" {
  missing = each("AG*4 _ CC*7", "AG*4 -- CC*7")
  thresholds = Thresholds { max_marker_failures: 100 }
  misread = batch_of([mother, father, ("s*4 M F", "AG*4 TT CC*7"), ("t*60 M F", missing)])
  expect check(misread, thresholds).panel.dropped == [
    DroppedMarker { marker: "m5", flaw: :often_mismatches, tally: Tally { count: 4, out_of: 4 } },
  ]

  sound = batch_of([mother, father, ("s*4 M F", cross), ("t*60 M F", missing)])
  expect check(sound, thresholds).panel.dropped == []
}

test "selfs, strays and mix-ups don't cost the markers that expose them" {
  others = ("s*30 M F", each("AA*5 CC*7", "AG*2 AA*3 CT*3 CC*4", "GG*5 CC*7"))
  expect dropped([mother, father, others, ("t*5 M F", cross)]) == []
}

test "a wrong father doesn't cost the markers that expose him, though he shows at few in each" {
  strays = [
    ("a*4 M F", "AG*5 CT CC*6"),
    ("b*4 M F", "AG*5 CC CT CC*5"),
    ("c*4 M F", "AG*5 CC*2 CT CC*4"),
    ("d M F", "AG*5 CT*3 CC*4"),
  ]
  report = check(batch_of([mother, father] + strays[..]))
  expect report.panel.dropped == [] and report.findings.last()?.verdict == :stray_pollen
  expect report.findings[1].offspring == Tally { count: 0, out_of: 13 }
}

test "a dropped marker neither condemns a seedling nor supports it" {
  rescued = check(batch_of([mother, father, ("s*5 M F", "AG*5 CC*5 TT TT")])).findings[2]
  expect rescued.verdict == :true_cross and rescued.markers_read == 10

  batch = batch_of([mother, father, ("s M F", "AG*3 _*2 CC*7"), ("t*5 M F", "-- AG*4 CC*7")])
  expect check(batch, Thresholds { min_markers: 9 }).findings[2].verdict
    == :undecided(:too_few_distinguishing)
}
