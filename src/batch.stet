// The samples that are checked together, with all that the lab was told about them.
import ./evidence { Trio }
import ./genotype { Reading }
import ./tray { TraySize, Well }

// A sample's position in its batch.
pub type SampleId = Size

pub data Parents { mother: SampleId, father: SampleId }

// A sample that has parents is a seedling. It may also be the parent of others.
pub data Sample { name: Text, readings: List<Reading>, parents: Parents? = none }

// The sample that's meant to be in each of a tray's filled wells.
pub type Layout = Map<Well, SampleId>

// Add the samples first, and then their pedigrees and positions. A call that fails changes nothing.
pub type Batch {
  pub readonly marker_names: List<Text>,
  pub readonly samples: List<Sample> = [],
  pub readonly tray_size: TraySize,
  pub readonly trays: Map<Text, Layout> = Map(),
  ids: Map<Text, SampleId> = Map(),
  placed: Set<SampleId> = Set(),
}
  // Reports go by name, so a name has to stand for just one marker or sample.
  claim every i in 0..@marker_names.size {
    every j in 0..i { @marker_names[j] != @marker_names[i] }
  }
  claim every id, sample in @samples { @ids.get(sample.name) == id }
  claim every name, id in @ids { id < @samples.size and @samples[id].name == name }
  claim every sample in @samples { sample.readings.size == @marker_names.size }
  claim every sample in @samples {
    if sample.parents is some(parents) { parents.mother != parents.father }
  }

pub type BatchError =
  | blank_name
  | repeated_marker(Text)
  | repeated_sample(Text)
  | wrong_reading_count(Text)
  | unknown_sample(Text)
  | repeated_pedigree(Text)
  | own_parent(Text)
  | same_parent_twice(Text)
  | repeated_position(Text)
  | outside_tray(Text, TraySize)
  | well_taken(Text, by: Text)

pub BatchError is Shown {
  fn text(self) -> Text {
    match self {
      :blank_name => "a name is blank"
      :repeated_marker(name) => "marker {name} is listed twice"
      :repeated_sample(name) => "sample {name} is listed twice"
      :wrong_reading_count(name) => "sample {name} doesn't have one reading for each marker"
      :unknown_sample(name) => "sample {name} isn't among the readings"
      :repeated_pedigree(name) => "sample {name} already has a pedigree"
      :own_parent(name) => "sample {name} is listed as its own parent"
      :same_parent_twice(name) => "sample {name} needs two different parents"
      :repeated_position(name) => "sample {name} already has a well"
      :outside_tray(name, size) => "sample {name} is in a well outside a tray of size {size}"
      :well_taken(name, other) => "sample {name} is in the same well as {other}"
    }
  }
}

pub fn Batch.new(take marker_names: List<Text>, tray_size: TraySize = TraySize {}) -> Batch
    fails BatchError {
  var seen = Set<Text>()
  for name in marker_names {
    if name.is_blank() { fail BatchError.blank_name }
    if seen.has(name) { fail BatchError.repeated_marker(name) }
    seen.add(name)
  }

  Batch { marker_names, tray_size }
}

// The readings are in the same order as the batch's markers.
pub fn Batch.add_sample(edit self, name: Str, take readings: List<Reading>) fails BatchError {
  claim if fails { identical(self, old self) }
  claim if succeeds { @samples == old @samples + [Sample { name, readings }] }

  if name.is_blank() { fail BatchError.blank_name }
  if @ids.has(name) { fail BatchError.repeated_sample(name) }
  if readings.size != @marker_names.size { fail BatchError.wrong_reading_count(name) }

  @ids[name] = @samples.size
  @samples.push(Sample { name, readings })
}

// The mother is the plant that bore the seed, and the father is the intended source of the pollen.
pub fn Batch.add_pedigree(edit self, seedling: Str, mother: Str, father: Str) fails BatchError {
  claim if fails { identical(self, old self) }
  claim @samples.size == old @samples.size
  claim every id, sample in @samples {
    sample.name == (old @samples)[id].name
      and sample.readings == (old @samples)[id].readings
      and (sample.name == seedling or sample.parents == (old @samples)[id].parents)
  }

  claim if succeeds {
    any sample in @samples {
      sample.name == seedling and @has_parents(sample, mother, father)
    }
  }

  id = @id_of(seedling)
  parents = Parents { mother: @id_of(mother), father: @id_of(father) }
  if @samples[id].parents is not none { fail BatchError.repeated_pedigree(seedling) }
  if id == parents.mother or id == parents.father { fail BatchError.own_parent(seedling) }
  if parents.mother == parents.father { fail BatchError.same_parent_twice(seedling) }

  @samples[id].parents = parents
}

// Records where a sample was meant to be. One without a position is taken to be correctly placed.
pub fn Batch.add_position(edit self, sample: Str, tray: Str, well: Well) fails BatchError {
  claim if fails { identical(self, old self) }
  claim @samples == old @samples
  claim if succeeds {
    @trays.get(tray)?.get(well) is some(id) and @samples.get(id)?.name == sample
  }

  id = @id_of(sample)
  if tray.is_blank() { fail BatchError.blank_name }
  if @placed.has(id) { fail BatchError.repeated_position(sample) }
  if not @tray_size.has(well) { fail BatchError.outside_tray(sample, @tray_size) }
  if @trays.get(tray)?.get(well) is some(other) {
    fail BatchError.well_taken(sample, by: @samples[other].name)
  }

  @trays.get_or_insert(tray, Map()).put(well, id)
  @placed.add(id)
}

internal fn Batch.trio(self, seedling: SampleId, parents: Parents) -> Trio {
  Trio {
    seedling: @samples[seedling].readings,
    mother: @samples[parents.mother].readings,
    father: @samples[parents.father].readings,
  }
}

// The readings of a seedling and its stated parents, for the claims.
internal spec fn Batch.stated_trio(self, id: Int) -> Trio? {
  @trio_of(id, try (try @samples.get(id)).parents)
}

internal spec fn Batch.trio_of(self, id: Int, parents: Parents) -> Trio? {
  sample = try @samples.get(id)
  (mother, father) = (try @samples.get(parents.mother), try @samples.get(parents.father))
  Trio { seedling: sample.readings, mother: mother.readings, father: father.readings }
}

internal spec fn Batch.has_parents(self, sample: Sample, mother: Str, father: Str) -> Bool {
  sample.parents is some(parents)
    and @samples.get(parents.mother)?.name == mother
    and @samples.get(parents.father)?.name == father
}

fn Batch.id_of(self, name: Str) -> SampleId {
  if name.is_blank() { fail BatchError.blank_name }
  @ids.get(name) else fail BatchError.unknown_sample(name)
}
