// Compares one seedling with two parents, marker by marker, and counts what it finds.
import ./genotype { Genotype, Reading }

// A marker's position in each sample's list of readings.
pub type Marker = Size

// How many markers showed something, out of the markers that were able to.
pub data Tally { count: Int = 0, out_of: Int = 0 }

pub data Evidence {
  // Markers with no letter of the mother's, out of those read in her and the seedling.
  against_mother: Tally = Tally {},
  // Markers with no letter of the father's, out of those read in him and the seedling.
  against_father: Tally = Tally {},
  // Markers that selfing can't explain, out of those read in the seedling and its mother.
  against_self: Tally = Tally {},
  // Markers that the cross can't explain, out of those read in the seedling and both parents.
  against_cross: Tally = Tally {},
  // Markers that the cross explains and selfing doesn't, out of those read in all three at which
  // the father has a letter that the mother lacks.
  cross_only: Tally = Tally {},
  // Markers that selfing explains and the cross doesn't, out of those read in all three at which
  // the mother has a letter that the father lacks.
  self_only: Tally = Tally {},
}

// The tallies, in the order in which reports show them.
pub fn Evidence.tallies(self) -> [Tally; 6] {
  [@against_mother, @against_father, @against_self, @against_cross, @cross_only, @self_only]
}

// The readings of a seedling and two parents, each with one for every marker.
pub data Trio { seedling: [Reading], mother: [Reading], father: [Reading] }

// Counts the evidence at the given markers, and at no others.
pub fn Trio.evidence(self, markers: [Marker]) -> Evidence {
  claim @is_counted_by(result, markers)

  var evidence = Evidence {}
  for done, marker in markers {
    invariant @is_counted_by(evidence, markers[..done])

    evidence.add(@seedling[marker], @mother[marker], @father[marker])
  }

  evidence
}

// Adds the readings at one marker.
internal fn Evidence.add(edit self, seedling: Reading, mother: Reading, father: Reading) {
  // A missing reading is neither a match nor a mismatch.
  claim if seedling is not :called(_) { self == old self }
  claim if mother is not :called(_) {
    self == Evidence { ..old self, against_father: @against_father }
  }

  claim if father is not :called(_) {
    @against_father == old @against_father
      and @against_cross == old @against_cross
      and @cross_only == old @cross_only
      and @self_only == old @self_only
  }

  :called(child) = seedling else return
  if father is :called(letters) { @against_father.add(not child.shares_a_letter_with(letters)) }

  :called(seed_parent) = mother else return
  fits_self = child.could_come_from(seed_parent, seed_parent)
  @against_mother.add(not child.shares_a_letter_with(seed_parent))
  @against_self.add(not fits_self)

  :called(pollen_parent) = father else return
  fits_cross = child.could_come_from(seed_parent, pollen_parent)
  @against_cross.add(not fits_cross)
  if pollen_parent.has_a_letter_missing_from(seed_parent) {
    @cross_only.add(fits_cross and not fits_self)
  }

  if seed_parent.has_a_letter_missing_from(pollen_parent) {
    @self_only.add(fits_self and not fits_cross)
  }
}

internal fn Tally.add(edit self, is_shown: Bool) {
  @out_of += 1
  if is_shown { @count += 1 }
}

// What the counts mean, for the claims.
pub spec fn Trio.is_counted_by(self, evidence: Evidence, markers: [Marker]) -> Bool {
  evidence.against_mother.out_of == markers.count(m => @has_pair(m))
    and evidence.against_mother.count == markers.count(m => @has_pair(m) and not @fits_mother(m))
    and evidence.against_father.out_of == markers.count(m => @has_pair_with_father(m))
    and evidence.against_father.count == markers.count(m => @excludes_father(m))
    and evidence.against_self.out_of == markers.count(m => @has_pair(m))
    and evidence.against_self.count == markers.count(m => @has_pair(m) and not @fits_self(m))
    and evidence.against_cross.out_of == markers.count(m => @has_all(m))
    and evidence.against_cross.count == markers.count(m => @has_all(m) and not @fits_cross(m))
    and evidence.cross_only.out_of
      == markers.count(m => @has_all(m) and differs(@father, @mother, m))
    and evidence.self_only.out_of
      == markers.count(m => @has_all(m) and differs(@mother, @father, m))
    and evidence.cross_only.count == markers.count(m => @fits_cross(m) and not @fits_self(m))
    and evidence.self_only.count
      == markers.count(m => @has_all(m) and @fits_self(m) and not @fits_cross(m))
}

pub spec fn Evidence.has_no_negatives(self) -> Bool {
  is_natural(@against_mother)
    and is_natural(@against_father)
    and is_natural(@against_self)
    and is_natural(@against_cross)
    and is_natural(@cross_only)
    and is_natural(@self_only)
}

spec fn is_natural(tally: Tally) -> Bool { tally.count >= 0 and tally.out_of >= 0 }

pub spec fn Trio.has_pair(self, marker: Marker) -> Bool {
  @seedling.get(marker) is some(:called(_)) and @mother.get(marker) is some(:called(_))
}

pub spec fn Trio.has_all(self, marker: Marker) -> Bool {
  @has_pair(marker) and @father.get(marker) is some(:called(_))
}

pub spec fn Trio.fits_mother(self, marker: Marker) -> Bool {
  @seedling.get(marker) is some(:called(child))
    and @mother.get(marker) is some(:called(mother))
    and (child.low == mother.low
      or child.low == mother.high
      or child.high == mother.low
      or child.high == mother.high)
}

pub spec fn Trio.has_pair_with_father(self, marker: Marker) -> Bool {
  @seedling.get(marker) is some(:called(_)) and @father.get(marker) is some(:called(_))
}

// The seedling has neither of its father's letters, so he isn't its father whatever its mother has.
pub spec fn Trio.excludes_father(self, marker: Marker) -> Bool {
  @seedling.get(marker) is some(:called(child))
    and @father.get(marker) is some(:called(father))
    and child.low != father.low
    and child.low != father.high
    and child.high != father.low
    and child.high != father.high
}

pub spec fn Trio.fits_self(self, marker: Marker) -> Bool {
  @seedling.get(marker) is some(:called(child))
    and @mother.get(marker) is some(:called(mother))
    and child.could_come_from(mother, mother)
}

pub spec fn Trio.fits_cross(self, marker: Marker) -> Bool {
  @seedling.get(marker) is some(:called(child))
    and @mother.get(marker) is some(:called(mother))
    and @father.get(marker) is some(:called(father))
    and child.could_come_from(mother, father)
}

pub spec fn differs(parent: [Reading], other: [Reading], marker: Marker) -> Bool {
  parent.get(marker) is some(:called(a))
    and other.get(marker) is some(:called(b))
    and ((a.low != b.low and a.low != b.high) or (a.high != b.low and a.high != b.high))
}
