// The acceptance thresholds, which say how much evidence is enough.

pub type Hundredths = Decimal(2)
pub type Percent = Hundredths where 0 <= it <= 100

// A threshold of zero would let a conclusion rest on no evidence at all.
pub type Minimum = Int where it >= 1

pub data Thresholds {
  // The markers that have to be compared for any verdict.
  min_markers: Minimum = 10,
  // The markers that it takes to rule an origin out, beyond those put down to reading errors.
  min_distinguishing: Minimum = 3,
  // The share of a seedling's markers that may be put down to reading errors.
  error_allowance: Percent = 3,
  // The samples that it takes to cast doubt on something that they share, such as a marker.
  min_samples: Minimum = 4,
  // A marker is dropped if it fails in more than this share of the samples that it was run on,
  max_marker_failures: Percent = 20,
  // or if it mismatches in more than this share of the seedlings that otherwise fit.
  max_marker_mismatches: Percent = 10,
  // The share of a tray's troubled seedlings that a turn has to mend for the tray to be suspected.
  min_explained_by_turn: Percent = 50,
}

// Returns this share of `whole`, rounded down.
pub fn share_of(whole: Int, share: Percent) -> Int {
  claim if whole >= 0 {
    result * 10_000 <= whole * share.units < (result + 1) * 10_000
  }

  whole * share.units / 10_000
}
