// Looks in the batch for other origins that would explain a seedling that doesn't fit its own.
import ./batch { Batch, Parents, SampleId }
import ./evidence { Evidence, Marker, Trio }
import ./laws
import ./rotation { Moves, Rotations, moves_a_parent }
import ./thresholds { Thresholds, share_of }
import ./verdict { Origins, Verdict, judge }

pub data Cross { mother: Text, father: Text }

// A verdict, and the other crosses of which the seedling would pass as a true cross.
pub data Explanation { verdict: Verdict, also_fits: List<Cross> = [] }

pub type Alternatives {
  batch: read Batch,
  markers: [Marker],
  thresholds: Thresholds,
  pollen_sources: List<SampleId>,
  crosses: List<Parents>,
}

// Any parent may have shed pollen, and so may any other plant that was read and isn't a seedling.
// A sample on a rotated tray is left out, since its readings are probably another plant's.
pub fn Alternatives.new(
  batch: Batch,
  markers: [Marker],
  rotations: Rotations,
  thresholds: Thresholds,
) -> Alternatives {
  claim result.is_for(batch, markers, rotations.moves, thresholds)

  var plants = Set<SampleId>(), crosses = Set<Parents>()
  for id, sample in batch.samples {
    if sample.parents is some(parents) {
      plants.extend([parents.mother, parents.father])
      if not moves_a_parent(rotations.moves, sample) { crosses.add(parents) }
    } else {
      plants.add(id)
    }
  }

  pollen_sources = plants.keys().filter(id => not rotations.moves.has(id))
  Alternatives { batch, markers, thresholds, pollen_sources, crosses: crosses.keys() }
}

// A sample from another family can fit the wrong mother by chance, and then looks like stray
// pollen. So it's called a mix-up if another cross fits it, unless some plant could have supplied
// the pollen.
pub fn Alternatives.explain(self, id: SampleId, stated: Parents, verdict: Verdict) -> Explanation {
  claim result.verdict == verdict
    or (verdict is :stray_pollen | :undecided(:stray_or_mix_up)
      and result.verdict == :mix_up(:fits_another_cross)
      and not result.also_fits.is_empty())
  claim every cross in result.also_fits { @offers(cross, id, stated) }

  if verdict == :mix_up(:not_from_mother) {
    return Explanation { verdict, also_fits: @fitting(id, stated, @crosses) }
  }

  if verdict is not :stray_pollen | :undecided(:stray_or_mix_up) { return Explanation { verdict } }

  pollinations = @pollen_sources.map(father => Parents { mother: stated.mother, father })
  same_mother = @fitting(id, stated, pollinations)
  if not same_mother.is_empty() { return Explanation { verdict, also_fits: same_mother } }

  also_fits = @fitting(id, stated, @crosses)
  Explanation {
    verdict: if also_fits.is_empty() { verdict } else { :mix_up(:fits_another_cross) },
    also_fits,
  }
}

fn Alternatives.fitting(self, id: SampleId, stated: Parents, crosses: [Parents]) -> List<Cross> {
  claim every cross in result {
    any parents in crosses {
      is_another_origin(cross, parents, @batch, id, @markers, @thresholds)
    }
  }

  reciprocal = Parents { mother: stated.father, father: stated.mother }
  crosses
    .filter(parents => parents != reciprocal and @passes_as(id, parents))
    .map(parents => Cross {
      mother: @batch.samples[parents.mother].name,
      father: @batch.samples[parents.father].name,
    })
}

fn Alternatives.passes_as(self, id: SampleId, parents: Parents) -> Bool {
  claim result == would_pass_as(@batch, id, parents, @markers, @thresholds)

  if parents.mother == id or parents.father == id { return false }

  trio = @batch.trio(id, parents)
  if @is_hopeless(trio) { return false }

  evidence = trio.evidence(@markers)
  proof laws.each_verdict_is_due(evidence, @thresholds)
  judge(evidence, @thresholds) == :true_cross
}

// Nearly every cross that's tried is the wrong one, and this shows it within a few markers.
fn Alternatives.is_hopeless(self, trio: Trio) -> Bool {
  claim if result {
    @markers.count(m => trio.has_all(m) and not trio.fits_cross(m)) * 10_000
      > @markers.size * @thresholds.error_allowance.units
  }

  var allowed = share_of(@markers.size, @thresholds.error_allowance)
  for marker in @markers {
    if Origins { cross: true, selfing: false }.explain(trio, marker) == false { allowed -= 1 }
    if allowed < 0 { return true }
  }

  false
}

// The search is of this batch, and leaves out every plant that a suspected rotation moved.
pub spec fn Alternatives.is_for(
  self,
  batch: Batch,
  markers: [Marker],
  moves: Moves,
  thresholds: Thresholds,
) -> Bool {
  identical(@batch, batch)
    and @markers == markers
    and @thresholds == thresholds
    and (every id in @pollen_sources { not moves.has(id) })
    and every parents in @crosses {
      not moves.has(parents.mother) and not moves.has(parents.father)
    }
}

pub spec fn Alternatives.offers(self, cross: Cross, id: SampleId, stated: Parents) -> Bool {
  any parents: Parents {
    is_another_origin(cross, parents, @batch, id, @markers, @thresholds)
      and (@crosses.has(parents)
        or (parents.mother == stated.mother and @pollen_sources.has(parents.father)))
  }
}

// `cross` has the names of these parents, and the seedling would pass as a true cross of theirs.
pub spec fn is_another_origin(
  cross: Cross,
  parents: Parents,
  batch: Batch,
  id: SampleId,
  markers: [Marker],
  thresholds: Thresholds,
) -> Bool {
  batch.samples.get(parents.mother)?.name == cross.mother
    and batch.samples.get(parents.father)?.name == cross.father
    and would_pass_as(batch, id, parents, markers, thresholds)
}

spec fn would_pass_as(
  batch: Batch,
  id: SampleId,
  parents: Parents,
  markers: [Marker],
  thresholds: Thresholds,
) -> Bool {
  trio = batch.trio_of(id, parents) else return false
  parents.mother != id and parents.father != id and any evidence: Evidence {
    trio.is_counted_by(evidence, markers) and laws.shows_cross(evidence, thresholds)
  }
}
