// Breeds whole batches whose true origins are known, and compares the report with the truth.
import random
import ./batch { Batch }
import ./check { Report, check }
import ./genotype { Genotype, Letter, Reading }
import ./tray { Well }
import ./verdict { Verdict }

const family_count = 6
const tray_count = 3
const wells_per_tray = 96

type Plant = List<Genotype>
type Origin = parent | cross | selfing | stray | swapped
data Grown { name: Text, plant: Plant, origin: Origin, family: Int }

type Nursery { rng: random.Rng, is_inbred: Bool, marker_count: Size = 96 }

fn Nursery.letter(edit self) -> Letter {
  if @rng.chance(0.5) { 'A' } else { 'G' }
}

fn Nursery.founder(edit self) -> Plant {
  List.filled_by(@marker_count, _ => {
    first = @letter()
    Genotype(first, if @is_inbred { first } else { @letter() })
  })
}

fn Nursery.gamete(edit self, genotype: Genotype) -> Letter {
  if @rng.chance(0.5) { genotype.low } else { genotype.high }
}

fn Nursery.breed(edit self, mother: Plant, father: Plant) -> Plant {
  List.filled_by(@marker_count, at => Genotype(@gamete(mother[at]), @gamete(father[at])))
}

// The parents come first, and then the families one after another, as a lab would lay them out.
fn Nursery.grow(edit self) -> List<Grown> {
  var grown = List.filled_by(family_count * 2, index => Grown {
    name: "P{index}",
    plant: @founder(),
    origin: :parent,
    family: 0,
  })

  for index in grown.size..tray_count * wells_per_tray {
    family = index * family_count / (tray_count * wells_per_tray)
    (mother, father) = (grown[family * 2].plant, grown[family * 2 + 1].plant)
    (origin, plant) = match @rng.below(100) {
      0..10 => (Origin.selfing, @breed(mother, mother))
      10..15 => (Origin.stray, @breed(mother, @founder()))
      15..18 => (Origin.swapped, @founder())
      else => (Origin.cross, @breed(mother, father))
    }

    grown.push(Grown { name: "s{index}", plant, origin, family })
  }

  grown
}

// Three readings in a hundred fail, and about one in two hundred is wrong. Two markers are faulty:
// m0 fails half the time, and m1 is read at random.
fn Nursery.read(edit self, plant: Plant) -> List<Reading> {
  List.filled_by(@marker_count, at => {
    if @rng.chance(if at == 0 { 0.5 } else { 0.03 }) { return :failed }
    :called(if at == 1 or @rng.chance(0.0075) { Genotype(@letter(), @letter()) } else { plant[at] })
  })
}

fn Nursery.genotype(edit self, grown: [Grown], turned_trays: [Int]) -> Batch {
  var batch = Batch.new(List.filled_by(@marker_count, at => "m{at}"))
  for index, sample in grown {
    (tray, place) = (index / wells_per_tray, index % wells_per_tray)
    source = if turned_trays.has(tray) { (tray + 1) * wells_per_tray - 1 - place } else { index }
    batch.add_sample(sample.name, @read(grown[source].plant))
    batch.add_position(sample.name, "T{tray}", Well { row: place / 12, column: place % 12 })
    if sample.origin != :parent {
      batch.add_pedigree(sample.name, "P{sample.family * 2}", "P{sample.family * 2 + 1}")
    }
  }

  batch
}

// The first `filled` wells of one tray hold two families, whose parents are elsewhere. `source`
// says which well's contents were read in each.
fn Nursery.part_filled_tray(edit self, filled: Int, source: fn(Int) -> Int) -> Batch {
  var batch = Batch.new(List.filled_by(@marker_count, at => "m{at}"))
  parents = List.filled_by(4, _ => @founder())
  for index, plant in parents { batch.add_sample("P{index}", @read(plant)) }

  for place in 0..filled {
    (stated, actual) = (place * 2 / wells_per_tray, source(place) * 2 / wells_per_tray)
    readings = if source(place) < filled {
      @read(@breed(parents[actual * 2], parents[actual * 2 + 1]))
    } else {
      List.filled(@marker_count, Reading.failed)
    }

    batch.add_sample("s{place}", readings)
    batch.add_pedigree("s{place}", "P{stated * 2}", "P{stated * 2 + 1}")
    batch.add_position("s{place}", "T", Well { row: place / 12, column: place % 12 })
  }

  batch
}

// One tray holds a family and these of its parents. The sample named as the father may be another
// plant, and a tenth of the seedlings are selfs.
fn Nursery.family_tray(edit self, on_tray: [Str], is_wrong_father: Bool, is_turned: Bool) -> Batch {
  (mother, father) = (@founder(), @founder())
  var plants = Map<Text, Plant>()
  plants["M"] = mother
  plants["F"] = if is_wrong_father { @founder() } else { father }

  var labels = on_tray.map(name => Text(name))
  for index in on_tray.size..wells_per_tray {
    labels.push("s{index}")
    plants["s{index}"] = @breed(mother, if @rng.chance(0.1) { mother } else { father })
  }

  @rng.shuffle(edit labels)
  var batch = Batch.new(List.filled_by(@marker_count, at => "m{at}"))
  for name, _ in plants {
    place = labels.find(name)
    source = if is_turned and place is some(at) { labels[wells_per_tray - 1 - at] } else { name }
    batch.add_sample(name, @read(plants.get(source) else panic("every label has a plant")))
    if place is some(at) {
      batch.add_position(name, "T", Well { row: at / 12, column: at % 12 })
    }

    if name.starts_with("s") { batch.add_pedigree(name, "M", "F") }
  }

  batch
}

fn suspects(report: Report) -> List<Text> {
  report.rotations.tests.filter(tested => tested.is_suspected).map(tested => tested.tray)
}

table is_right(origin: Origin, verdict: Verdict) -> Bool {
  :parent  | :parent           => true
  :cross   | :true_cross       => true
  :selfing | :self_pollination => true
  :stray   | :stray_pollen     => true
  :swapped | :mix_up(_)        => true
  _        | _                 => false
}

test "on 96 markers, nearly every verdict is right, and nothing else passes for a cross" {
  var nursery = Nursery { rng: random.new(1), is_inbred: each(true, false) }
  var right = 0, wrong = 0, total = 0
  for _ in 0..20 {
    grown = nursery.grow()
    report = check(nursery.genotype(grown, []))
    expect suspects(report) == [] and report.panel.dropped[0].marker == "m0"
    for index, sample in grown {
      verdict = report.findings[index].verdict
      expect verdict != :true_cross or sample.origin == :cross
      total += 1
      if is_right(sample.origin, verdict) {
        right += 1
      } else if verdict is not :undecided(_) {
        wrong += 1
      }
    }
  }

  expect right * 100 >= total * 98 and wrong * 1000 <= total
}

test "the turned trays are found, and no others" {
  var nursery = Nursery { rng: random.new(2), is_inbred: each(true, false) }
  for turned in [[0][..], [1][..], [1, 2][..], [0, 1, 2][..]] {
    grown = nursery.grow()
    report = check(nursery.genotype(grown, turned))
    expect suspects(report) == turned.map(tray => "T{tray}")
    for index, finding in report.findings {
      expect finding.sample == grown[index].name
      expect (finding.verdict == :mix_up(:rotated_tray)) == turned.has(index / wells_per_tray)
    }
  }
}

test "wrong fathers aren't taken for a turned tray, even on a small panel" {
  var nursery = Nursery { rng: random.new(3), is_inbred: each(true, false), marker_count: 16 }
  for _ in 0..40 {
    var grown = nursery.grow()
    for family in 0..family_count { grown[family * 2 + 1].plant = nursery.founder() }
    expect suspects(check(nursery.genotype(grown, []))) == []
  }
}

test "a part-filled tray looks rotated if it was, and not if only its middle wells were reversed" {
  var nursery = Nursery { rng: random.new(4), is_inbred: each(true, false) }
  for filled in 52..=62 {
    opposite = List.filled_by(filled, place => wells_per_tray - 1 - place)
    expect suspects(check(nursery.part_filled_tray(filled, place => opposite[place]))) == ["T"]

    reversed = nursery.part_filled_tray(filled, place => if opposite[place] < filled {
      opposite[place]
    } else {
      place
    })

    expect suspects(check(reversed)) == []
  }
}

test "a family's wrong father isn't taken for a turned tray, wherever its parents are" {
  var nursery = Nursery { rng: random.new(5), is_inbred: each(true, false) }
  on_tray = each("M", "F", "M F").words().list()
  for _ in 0..30 {
    batch = nursery.family_tray(on_tray, is_wrong_father: true, is_turned: false)
    expect suspects(check(batch)) == []
  }
}

test "a turned tray of one family is usually given away by its mother" {
  var nursery = Nursery { rng: random.new(6), is_inbred: each(true, false) }
  on_tray = each("M", "M F").words().list()
  var found = 0
  for _ in 0..30 {
    batch = nursery.family_tray(on_tray, is_wrong_father: false, is_turned: true)
    if suspects(check(batch)) == ["T"] { found += 1 }
  }

  expect found >= 21
}

test "dropping markers lets few seedlings of a wrong father pass for true crosses" {
  var nursery = Nursery { rng: random.new(7), is_inbred: false, marker_count: each(24, 32) }
  var accepted = 0, total = 0
  for _ in 0..100 {
    report = check(nursery.family_tray([], is_wrong_father: true, is_turned: false))
    accepted += report.findings.count(finding => finding.verdict == :true_cross)
    total += wells_per_tray
  }

  expect accepted * 100 <= total * 5
}
