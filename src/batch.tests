import ./helpers { batch_of, row }

test "markers need different names" {
  expect Batch.new(["m1", "m2", "m1"]) fails :repeated_marker("m1")
  expect Batch.new(["m1", " "]) fails :blank_name
}

test "a sample needs a new name and a reading for each marker" {
  var batch = batch_of([("M", "AA CC")])
  expect batch.add_sample("M", row("AA CC")) fails :repeated_sample("M")
  expect batch.add_sample("", row("AA CC")) fails :blank_name
  expect batch.add_sample("F", row(each("AA", "AA*3"))) fails :wrong_reading_count("F")
  expect batch.samples.size == 1
}

test "a seedling has one pedigree, of two other samples" {
  var batch = batch_of([("M", "AA"), ("F", "GG"), ("s", "AG")])
  expect batch.add_pedigree("t", "M", "F") fails :unknown_sample("t")
  expect batch.add_pedigree("s", "M", "f") fails :unknown_sample("f")
  expect batch.add_pedigree("s", "M", "") fails :blank_name
  expect batch.add_pedigree("s", "s", "F") fails :own_parent("s")
  expect batch.add_pedigree("s", "M", "s") fails :own_parent("s")
  expect batch.add_pedigree("s", "M", "M") fails :same_parent_twice("s")

  batch.add_pedigree("s", "M", "F")
  expect batch.add_pedigree("s", "F", "M") fails :repeated_pedigree("s")
  expect batch.samples[2].parents == Parents { mother: 0, father: 1 }
}

test "a sample has one well, inside its tray and to itself" {
  var batch = batch_of([("M", "AA"), ("F", "GG")])
  corner = Well { row: 7, column: 11 }
  batch.add_position("M", "T1", corner)
  expect batch.add_position("M", "T2", corner) fails :repeated_position("M")
  expect batch.add_position("F", "T1", corner) fails :well_taken("F", by: "M")
  expect batch.add_position("F", "", corner) fails :blank_name

  outside =
    each(Well { row: 8, column: 0 }, Well { row: 0, column: 12 }, Well { row: -1, column: 0 })
  expect batch.add_position("F", "T3", outside) fails :outside_tray("F", _)

  batch.add_position("F", "T2", corner)
  expect batch.trays.keys() == ["T1", "T2"]
}
