// Uses the library as another project would, and so sees only what it makes public.
import truecross { Batch, Genotype, Reading, Thresholds, Well }

// This is the example in README.md.
fn seedlings_to_keep(readings: Str, sample_sheet: Str) -> List<Text> {
  var batch = truecross.load_readings(readings)
  truecross.load_sample_sheet(edit batch, sample_sheet)
  report = truecross.check(batch, Thresholds { min_markers: 3 })
  report.findings.filter(finding => finding.verdict == :true_cross).map(finding => finding.sample)
}

test "a caller can check the lab's sheets" {
  readings = "sample,m1,m2,m3\nM,AA,AA,AA\nF,GG,GG,GG\na,AG,GA,AG\nb,AA,AA,AA\n"
  expect seedlings_to_keep(readings, "sample,mother,father\na,M,F\nb,M,F\n") == ["a"]
}

test "a caller can build a batch" {
  var batch = Batch.new(["m1"])
  batch.add_sample("M", [Reading.called(Genotype('A', 'A'))])
  batch.add_sample("F", [Reading.called(Genotype('G', 'G'))])
  batch.add_sample("s", [Reading.called(Genotype('G', 'A'))])
  batch.add_pedigree("s", "M", "F")
  batch.add_position("s", "T1", Well { row: 0, column: 0 })

  report = truecross.check(batch, Thresholds { min_markers: 1, min_distinguishing: 1 })
  expect report.findings.map(finding => finding.verdict) == [:parent, :parent, :true_cross]
}
