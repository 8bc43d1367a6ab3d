test "a pair is read in any order, case and style" {
  text = each("AG", "GA", "ag", "A/G", "G:A", "g|A", " AG ")
  expect Reading.parse(text) == :called(Genotype('A', 'G'))
}

test "swapping the letters of any cell changes nothing" {
  for first in u8(0)..128 {
    for second in u8(0)..128 {
      if first.is_space() or second.is_space() { continue }
      expect Reading.parse("{Char(first)}{Char(second)}")
        == Reading.parse("{Char(second)}{Char(first)}")
      expect Reading.parse("{Char(first)}/{Char(second)}")
        == Reading.parse("{Char(second)}/{Char(first)}")
    }
  }
}

test "a failure is missing, even if one letter was read" {
  text = each("?", "-", "--", "-/-", "./.", "NN", "NA", "n/a", "Uncallable", "G/?", "NG")
  expect Reading.parse(text) == :failed
}

test "an empty cell is a marker that wasn't run" { expect Reading.parse(each("", " ")) == :not_run }

test "anything else is refused" {
  expect Reading.parse(each("A", "AGT", "A:-", "-A", "0/1", "A G", "é")) is none
}

test "a seedling takes one letter from each parent" {
  (aa, ag, gg) = (Genotype('A', 'A'), Genotype('A', 'G'), Genotype('G', 'G'))
  expect ag.could_come_from(aa, gg) and ag.could_come_from(gg, aa)
  expect not aa.could_come_from(aa, gg) and not ag.could_come_from(aa, aa)
  expect gg.could_come_from(ag, ag)
}
