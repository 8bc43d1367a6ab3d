# True Cross Seedling Check

Judges from genetic markers whether seedlings came from their stated parents. It tells true crosses
from self-pollination, stray pollen and likely mix-ups, drops unreliable markers, and tests whether a
tray was rotated. It's a Stet library with a small command.

    stet build src/truecross/main.stet -o tmp/truecross
    tmp/truecross example/readings.csv example/samples.csv

That prints [example/report.txt](example/report.txt). Add `--csv` for a spreadsheet of the samples.
The exit code is 0 whatever the verdicts, 2 for bad input, and 3 if the report couldn't be written.

## Input
Both files are UTF-8 CSV with a header, and may use commas, semicolons or tabs.

**The readings** have a row for each sample, parents included, with its name first, and then a column
for each marker. A cell is two letters, as in `AG`, `A/G`, `A:G` or `A|G`. Write `--`, `?`, `NN` or
`NA` where a reading failed, and leave the cell empty where the marker wasn't run. Extra markers are
chosen from those that were read in both parents, so include all that you have for them.

**The sample sheet** has the columns `sample`, `mother` and `father`, and optionally `tray` and `well`
(such as `B7`). The mother is the plant that bore the seed. Leave both parents empty for a plant that
has no pedigree to check. Trays are 8x12 unless you pass `--tray-size 16x24` or another size.

## Verdicts
| Verdict | Meaning |
|-|-|
| true cross | It fits its parents, and enough markers rule out selfing. |
| self-pollination | It fits its mother alone, and enough markers rule out the cross. |
| stray pollen | It fits its mother, but neither the cross nor selfing. Plants that could have shed the pollen are named. |
| likely mix-up | It doesn't fit its mother, or fits another family better, or its tray looks rotated, or it's a mother whose seedlings rule her out. |
| undecided | The evidence is too thin, or conflicts. The notes say why, and which markers to run or repeat. |
| parent, no pedigree | It isn't a seedling, and nothing speaks against it. |

Each seedling has six counts, each out of the markers that could have shown it: `not mother`,
`not father`, `not self` and `not cross` are mismatches with that parent or origin, and `cross only`
and `self only` are the markers that tell the cross from selfing.

## Thresholds
| Option | Default | What it sets |
|-|-|-|
| `--min-markers` | 10 | The markers that have to be compared to judge a seedling |
| `--error-allowance` | 3 | The percent of markers, rounded down, that each count may owe to misreading. An origin fits if its mismatches are within that |
| `--min-distinguishing` | 3 | The markers beyond that allowance that rule an origin out |
| `--max-marker-failures` | 20 | The percent of samples that a marker may fail in before it's dropped |
| `--max-marker-mismatches` | 10 | The percent of otherwise fitting seedlings that it may mismatch in |
| `--min-explained-by-turn` | 50 | The percent of a tray's troubled seedlings that a rotation has to mend, less any that it makes worse |
| `--min-samples` | 4 | The fewest samples that can condemn a marker, a tray or a mother |

[NOTES.md](NOTES.md) has the finer rules, and what the markers can't show.

## The library
[truecross.stet](truecross.stet) is the library's interface, and it touches no files. Add it to your
project with `stet add DIR lab/truecross`, where DIR is this folder. Build a `Batch` with
`add_sample`, `add_pedigree` and `add_position`, or load one from CSV text, and pass it to `check`.

```stet
import lab/truecross { Thresholds }

fn seedlings_to_keep(readings: Str, sample_sheet: Str) -> List<Text> {
  var batch = truecross.load_readings(readings)
  truecross.load_sample_sheet(edit batch, sample_sheet)
  report = truecross.check(batch, Thresholds { min_markers: 3 })
  report.findings.filter(finding => finding.verdict == :true_cross).map(finding => finding.sample)
}
```

## What's proved
The proofs start at a `Batch` and end at the `Report` that `check` returns. They hold for any batch
and any thresholds. src/report_laws.stet and src/laws.stet have most of the exact terms.

**Samples and counts**
- A batch keeps each sample's readings and parents under its own name, and no two samples share one.
  Two letters make the same genotype in either order.
- Every sample gets one finding, under its own label.
- A seedling's counts come from its own and its stated parents' readings, at the markers in use and no
  others. No marker counts twice, and a missing reading is never a match or a mismatch.
- A parent's tally of true crosses agrees with its seedlings' own findings.

**Verdicts**
- A true cross has at least the required number of markers that the cross explains and selfing
  doesn't, enough markers compared, and mismatches within the allowance, both with the cross and with
  each parent alone. The same goes for a self, the other way round, with its mother as the one parent.
  For both, each marker that points the other way cancels one.
- A sample is suspected on its seedlings' word just when enough of them rule it out as their mother,
  they're over half of those that could be compared with it, and none vouches for it.

Unless it's suspected in that way, or a suspected rotation moved it or a parent:
- A seedling is called a true cross, a self, a stray or not its mother's just when its counts meet the
  thresholds for that, and is otherwise undecided. The one exception is that it may be called a mix-up
  if its counts rule out both the cross and selfing, and another cross fits.
- If every reading fits selfing, it's called a self or undecided.
- If every reading that it shares with its mother was read in its father too, and fits the cross, and
  no other excludes him, it's called a true cross or undecided, and a true cross once it has enough
  markers.

**Markers**
- Each marker is either in use or reported as dropped, and never both.
- No marker that fails too often is in use. One that's reported as failing has its true tally, and one
  that's reported as mismatching has a tally that's over the limit.
- Given the seedlings to go by, a marker is dropped for mismatching just when their readings put it
  over the limit, and missing readings count for nothing there. Leaving out the seedlings that a
  rotation touches, and those of a father who seems to be the wrong plant, is only tested.

**Trays**
- Every tray gets one test, which is run with the markers that are in use at the end.
- A tray is reported as rotated just when its test's counts meet the thresholds. None is if every
  seedling in the batch is a true cross or a self on its counts. The counts themselves are only tested.
- Every sample on such a tray, apart from one in its very middle, is called a likely mix-up, and no
  other is said to be on a rotated tray. Its seedlings are undecided or likely mix-ups.

**Advice**
- Any other cross that's named would pass as a true cross, and no suspected rotation moved either of
  its parents. That all such crosses are named is only tested.
- Only markers in use are named. Extra ones are unread in the seedling and read in both parents. Those
  to repeat are all of its mismatches with its mother or with an origin that fits best so far.
- With any extra markers that are named, a seedling has enough to be compared with its mother.
- If extra markers are said to settle a seedling, and it came from the origin that fits best so far,
  or either in a tie, then any correct readings of them give it counts that confirm that origin. The
  proof stops at those counts, since new readings could also change which markers, trays or mothers
  are suspected. That markers are offered whenever they would help, and no more than it takes, is only
  tested.

## What's only tested
Besides the jobs named above:
- Reading the sheets and printing the reports, the command's options, and which input is refused.
- Scoring a tray's turns, choosing among them, and naming whose readings a moved sample has. These are
  compared with a plain version, on generated batches.
- That the whole report, tray tests included, is as it would be had the dropped markers never been run.
- Which reason an undecided seedling is given, and whether a plant is a "parent" or has "no pedigree".

Nothing proves that `check` ends or never panics. Indexes and arithmetic are checked at run time where
they aren't proved.

The tests include simulated nurseries of known origin, with misreadings and faulty markers. On 96
markers, at least 98% of their verdicts are right, and nothing passes falsely for a cross. Small
panels leave more seedlings undecided, and let some strays through. A batch of 9,600 samples and 300
markers takes about half a second. Each stray is tried against every plant that has no pedigree, so
thousands of both can take half a minute.
