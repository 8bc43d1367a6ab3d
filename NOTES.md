# Notes

## Open questions
- The spec gives no numbers. Are the default thresholds right for the lab's marker panels? Under 34
  markers, the default allows no mismatch at all, so one misreading leaves a seedling undecided.
- Should a marker be dropped for one family alone? It's dropped for the whole batch or not at all, so
  a misread parent of a small family can leave that family undecided.
- If over a tenth of the batch had pollen that differs from the father at only a few markers, those
  look faulty and are dropped, and the seedlings pass as true crosses. With 30% from a sibling of the
  father, on 24 markers, about 20% of them pass, against 8% with `--max-marker-mismatches 100`. Is it
  enough that the report lists the markers, or should such seedlings stay undecided?
- Should a marker be dropped for mismatching where one parent wasn't read? Only seedlings read with
  both parents count toward that, so it stays in use, and leaves those that it mismatches undecided.
- If most of a panel's markers fail in every sample, should they be dropped? Every sample then looks
  like bad DNA, so none is dropped for failing. Markers that are later dropped count toward that too.
- Should a self ever be called on odds alone? If the father has all of the mother's letters, as in a
  backcross, no marker can rule out the cross, and a self stays undecided.

## Rules that must always hold
1. A seedling is called a true cross only if enough markers show a letter that selfing couldn't
   have given it, and its readings fit its stated parents, together and each alone.
2. A missing reading never counts as a match or as a mismatch.
3. The order of a marker's two letters never matters.
4. Every sample gets one verdict, under its own label, with counts from its own readings. A suspected
   mix-up is reported, and nothing is relabeled.
5. A dropped marker counts for nothing in any verdict.
6. No sample that a suspected rotation would have moved is accepted, and nor are its seedlings.
7. Extra markers are said to settle a seedling only if reading them would.

## Other rules
**Input**
- Letters are A to Z in either case, apart from N. A reading with one unknown letter, such as `G/?`,
  is missing. A single letter, or a dash beside a letter, is refused, since labs differ on its meaning.
- Names are trimmed, and their case matters. A name may have only one row of readings, so replicates
  need names of their own, and aren't merged.
- A seedling's two parents have to differ, and all three need a row of readings, which may be empty.
- A sample sheet's other columns are ignored, and so is a row with no parents and no position. No two
  of its columns may have the same name, in either case.

**Verdicts**
- Each marker that points to selfing cancels one that points to the cross, and the other way round.
- A seedling is compared with each parent wherever both were read, even if the other parent wasn't.
- If the father wasn't read, a seedling can be a mix-up or undecided, and nothing else.
- A sample taken from the mother herself looks like a self. A relative that differs from the father at
  no more markers than the allowance looks like him.
- Any parent, and any plant with no pedigree, is tried as the source of stray pollen. If none fits but
  another of the batch's crosses does, the seedling is a likely mix-up.
- A mother is a likely mix-up if more than half of her seedlings rule her out, and she has no true cross
  or self. A father never is on such grounds, since that looks just like stray pollen. For this, each
  seedling is judged on its own readings, and is left out if it has too few or a rotation touches it.
  The true crosses reported for a parent are the final ones.

**Markers**
- Failures don't count against a marker in a sample that failed at most of its markers.
- Mismatches are counted against whichever of the cross and selfing fits each seedling best. Seedlings
  that fit neither, or that a suspected rotation touches, are left out.
- So are all of a father's seedlings, if they'd condemn enough markers to rule an origin out. Only
  markers at which under a tenth of the mismatches are with the mother count toward that. It looks
  like another plant's pollen, though a badly misread father looks the same.

**Trays**
- A half turn is tested, and on a square tray quarter turns too. Shifts and flips aren't.
- A turn mends a seedling if it moves it up the scale of ruled out, conflicting, too alike to tell, and
  confirmed. If the turn moves one of its parents too, only confirming it counts.
- A hybrid fits as a parent of its siblings, so a wrong father could look like a turn. Readings that
  mismatch as labeled aren't mended by a turn that gives a parent one of its own seedlings' readings,
  if they'd be a self of that mother, or if that father's readings go to a seedling whose mother they
  don't fit.
- A well that the sample sheet doesn't fill is taken to be empty. A seedling that's confirmed as labeled
  counts against a turn that would have left its well, or a parent's, empty.
- A turn that only swaps siblings can't be seen, and nor can one that puts every sample in an empty
  well. If the parents' tray and the others were all turned, a small panel may not show it.
- Every sample that a suspected turn moved is a likely mix-up, even if it fits. A seedling elsewhere
  whose parent was moved is undecided, and gets no extra markers, since the tray has to be resolved.

**Extra markers**
- "To settle it" means that those markers, read correctly, would confirm whichever of the cross and
  selfing fits best so far, or either if they tie. It assumes that the new readings don't change the
  markers in use, cast suspicion on a tray, or lead the seedling's own seedlings to rule it out.
- A seedling that its own seedlings rule out is a likely mix-up, and gets no extra markers.
- Where no list is sure to, every unread marker is named, "for a chance". Those at which the parents
  are alike are left out if the only doubt is between the cross and selfing. None is named if together
  they couldn't bring it to `--min-markers`, or any of its counts to `--min-distinguishing`.
