# Notes

## Open questions
- The spec gives no numbers. Are the default thresholds right for the lab's marker panels?

## Rules that must always hold
1. A seedling is called a true cross only if enough markers show a letter that selfing couldn't
   have given it, and its readings fit its stated parents.
2. A missing reading never counts as a match or as a mismatch.
3. The order of a marker's two letters never matters.
4. Every sample gets one verdict, under its own label, with counts from its own readings. A suspected
   mix-up is reported, and nothing is relabeled.
5. A dropped marker counts for nothing in any verdict.
6. No sample that a suspected rotation would have moved is accepted, and nor are its seedlings.
7. Extra markers are said to settle a seedling only if reading them would.
