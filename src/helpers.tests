// Helpers that the tests of several modules share.
import ./batch { Batch }
import ./evidence { Evidence, Trio }
import ./genotype { Reading }
import ./tray { TraySize }

// Reads a row such as "AA AG -- _", in which _ is a marker that wasn't run, and "AG*3" is short
// for "AG AG AG".
pub fn row(text: Str) -> List<Reading> {
  var readings = List<Reading>()
  for word in text.words() {
    (cell, times) = word.cut('*')
    reading = Reading.parse(if cell == "_" { "" } else { cell }) else panic("not a reading")
    readings.grow_by(repeat_count(times else "1"), reading)
  }

  readings
}

pub fn evidence_of(seedling: Str, mother: Str, father: Str) -> Evidence {
  (child, seed_parent, pollen_parent) = (row(seedling), row(mother), row(father))
  if child.size != seed_parent.size or child.size != pollen_parent.size { panic("uneven rows") }

  Trio { seedling: child, mother: seed_parent, father: pollen_parent }.evidence(
    List.filled_by(child.size, marker => marker)
  )
}

// Builds a batch from labels and rows, with markers named m1, m2 and so on. A label is a name, or a
// seedling's name, mother and father. The name "s*2" stands for two samples, s1 and s2.
pub fn batch_of(samples: [(Str, Str)], tray_size: TraySize = TraySize {}) -> Batch {
  var batch = Batch.new(List.filled_by(row(samples[0].1).size, index => "m{index + 1}"), tray_size)
  for (label, readings) in samples {
    for name in names_in(label) { batch.add_sample(name, row(readings)) }
  }

  for (label, _) in samples {
    [_, mother, father] = label.words().list() else continue
    for name in names_in(label) { batch.add_pedigree(name, mother, father) }
  }

  batch
}

fn names_in(label: Str) -> List<Text> {
  (name, times) = label.cut(' ').0.cut('*')
  digits = times else return [name]
  List.filled_by(repeat_count(digits), index => "{name}{index + 1}")
}

// The limit keeps a typo, or a mutated test string, from filling the memory.
fn repeat_count(digits: Str) -> Size {
  if digits.to_int() is some(count) and 0 <= count <= 1000 { count } else { panic("not a count") }
}
