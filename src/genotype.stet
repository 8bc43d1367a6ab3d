// Marker readings, and the laws of inheritance at a single marker.

// N is left out, since labs write it for a letter that couldn't be read.
pub type Letter = u8 where 'A' <= it <= 'Z' and it != 'N'

// The two letters that a plant inherited at a marker. They're stored in alphabetical order, so
// nothing can depend on the order in which they were written.
pub type Genotype { pub readonly low: Letter, pub readonly high: Letter } where low <= high

pub fn Genotype.new(first: Letter, second: Letter) -> Genotype {
  claim result.is_made_of(first, second)

  if first <= second {
    Genotype { low: first, high: second }
  } else {
    Genotype { low: second, high: first }
  }
}

pub spec fn Genotype.is_made_of(self, first: Letter, second: Letter) -> Bool {
  (@low == first and @high == second) or (@low == second and @high == first)
}

pub proof fn letter_order_never_matters(first: Letter, second: Letter) {
  claim Genotype.new(first, second) == Genotype.new(second, first)
}

pub fn Genotype.has(self, letter: Letter) -> Bool { @low == letter or @high == letter }

// Whether a seedling could have one letter from each parent. For selfing, pass the mother twice.
pub fn Genotype.could_come_from(self, mother: Genotype, father: Genotype) -> Bool {
  claim result
    == (@is_made_of(mother.low, father.low)
      or @is_made_of(mother.low, father.high)
      or @is_made_of(mother.high, father.low)
      or @is_made_of(mother.high, father.high))

  (mother.has(@low) and father.has(@high)) or (mother.has(@high) and father.has(@low))
}

pub fn Genotype.shares_a_letter_with(self, other: Genotype) -> Bool {
  other.has(@low) or other.has(@high)
}

pub fn Genotype.has_a_letter_missing_from(self, other: Genotype) -> Bool {
  not (other.has(@low) and other.has(@high))
}

// What the lab has for one sample at one marker. Both `failed` and `not_run` are missing readings,
// but only a failure says anything about the marker's reliability.
pub type Reading = called(Genotype) | failed | not_run

const failure_words: List<Text> = ["?", "-", ".", "N", "NA", "N/A", "NOCALL", "UNCALLABLE"]

// Reads a cell such as "AG", "a/g", "A:G" or "A|G". Returns none if the text isn't a reading.
pub fn Reading.parse(text: Str) -> Reading? {
  cell = text.trim().upper_ascii()
  if cell.is_empty() { return :not_run }
  if failure_words.has(cell) { return :failed }

  match cell.bytes {
    [first, second] | [first, '/' | ':' | '|', second] => parse_pair(first, second)
    else => none
  }
}

fn parse_pair(first: u8, second: u8) -> Reading? {
  if Letter.of(first) is some(a) and Letter.of(second) is some(b) { return :called(Genotype(a, b)) }
  if first == '-' and second == '-' { return :failed }

  // A dash beside a letter is refused. Some labs mean a deletion by it, and others a failure.
  if is_letter_or_unknown(first) and is_letter_or_unknown(second) { :failed } else { none }
}

fn is_letter_or_unknown(symbol: u8) -> Bool { symbol is 'A'..='Z' | '?' | '.' }
