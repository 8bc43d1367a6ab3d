// Looks in the batch for other origins that would explain a seedling that doesn't fit its own.
import ./batch { Batch, Parents, SampleId }
import ./evidence { Marker, Trio }
import ./rotation { Rotations, moves_a_parent }
import ./thresholds { Thresholds, share_of }
import ./verdict { Origins, Verdict, judge }

pub data Cross { mother: Text, father: Text }

// A verdict, and the other crosses of which the seedling would pass as a true cross.
pub data Explanation { verdict: Verdict, also_fits: List<Cross> = [] }

pub type Alternatives {
  batch: read Batch,
  markers: [Marker],
  thresholds: Thresholds,
  pollen_sources: List<SampleId>,
  crosses: List<Parents>,
}

// Any parent may have shed pollen, and so may any other plant that was read and isn't a seedling.
// A sample on a rotated tray is left out, since its readings are probably another plant's.
pub fn Alternatives.new(
  batch: Batch,
  markers: [Marker],
  rotations: Rotations,
  thresholds: Thresholds,
) -> Alternatives {
  var plants = Set<SampleId>(), crosses = Set<Parents>()
  for id, sample in batch.samples {
    if sample.parents is some(parents) {
      plants.extend([parents.mother, parents.father])
      if not moves_a_parent(rotations.moves, sample) { crosses.add(parents) }
    } else {
      plants.add(id)
    }
  }

  pollen_sources = plants.keys().filter(id => not rotations.moves.has(id))
  Alternatives { batch, markers, thresholds, pollen_sources, crosses: crosses.keys() }
}

// A sample from another family can fit the wrong mother by chance, and then looks like stray
// pollen. So it's called a mix-up if another cross fits it, unless some plant could have supplied
// the pollen.
pub fn Alternatives.explain(self, id: SampleId, stated: Parents, verdict: Verdict) -> Explanation {
  claim result.verdict == verdict
    or (verdict is :stray_pollen | :undecided(:stray_or_mix_up)
      and result.verdict == :mix_up(:fits_another_cross))

  if verdict == :mix_up(:not_from_mother) {
    return Explanation { verdict, also_fits: @fitting(id, stated, @crosses) }
  }

  if verdict is not :stray_pollen | :undecided(:stray_or_mix_up) { return Explanation { verdict } }

  pollinations = @pollen_sources.map(father => Parents { mother: stated.mother, father })
  same_mother = @fitting(id, stated, pollinations)
  if not same_mother.is_empty() { return Explanation { verdict, also_fits: same_mother } }

  also_fits = @fitting(id, stated, @crosses)
  Explanation {
    verdict: if also_fits.is_empty() { verdict } else { :mix_up(:fits_another_cross) },
    also_fits,
  }
}

fn Alternatives.fitting(self, id: SampleId, stated: Parents, crosses: [Parents]) -> List<Cross> {
  reciprocal = Parents { mother: stated.father, father: stated.mother }
  crosses
    .filter(parents => parents != reciprocal and @passes_as(id, parents))
    .map(parents => Cross {
      mother: @batch.samples[parents.mother].name,
      father: @batch.samples[parents.father].name,
    })
}

fn Alternatives.passes_as(self, id: SampleId, parents: Parents) -> Bool {
  if parents.mother == id or parents.father == id { return false }

  trio = @batch.trio(id, parents)
  not @is_hopeless(trio) and judge(trio.evidence(@markers), @thresholds) == :true_cross
}

// Nearly every cross that's tried is the wrong one, and this shows it within a few markers.
fn Alternatives.is_hopeless(self, trio: Trio) -> Bool {
  var allowed = share_of(@markers.size, @thresholds.error_allowance)
  for marker in @markers {
    if Origins { cross: true, selfing: false }.explain(trio, marker) == false { allowed -= 1 }
    if allowed < 0 { return true }
  }

  false
}
