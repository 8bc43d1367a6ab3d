// Helpers that the tests of several modules share.
import ./evidence { Evidence, Trio }
import ./genotype { Reading }

// Reads a row such as "AA AG -- _", in which _ is a marker that wasn't run, and "AG*3" is short
// for "AG AG AG".
pub fn row(text: Str) -> List<Reading> {
  var readings = List<Reading>()
  for word in text.words() {
    (cell, times) = word.cut('*')
    reading = Reading.parse(if cell == "_" { "" } else { cell }) else panic("not a reading")
    readings.grow_by((times else "1").to_int() else panic("not a count"), reading)
  }

  readings
}

pub fn evidence_of(seedling: Str, mother: Str, father: Str) -> Evidence {
  (child, seed_parent, pollen_parent) = (row(seedling), row(mother), row(father))
  Trio { seedling: child, mother: seed_parent, father: pollen_parent }.evidence(
    List.filled_by(child.size, marker => marker)
  )
}
