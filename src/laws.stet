// What is proved about verdicts, in terms of the readings themselves.
import ./evidence { Evidence, Marker, Trio }
import ./thresholds { Thresholds }
import ./verdict { judge }

// A true cross has enough markers that selfing can't explain, and few that the cross can't.
pub spec fn earns_true_cross(trio: Trio, markers: [Marker], thresholds: Thresholds) -> Bool {
  compared = markers.count(m => trio.has_all(m))
  mismatched = markers.count(m => trio.has_all(m) and not trio.fits_cross(m))
  distinguishing = markers.count(m => trio.fits_cross(m) and not trio.fits_self(m))
  distinguishing >= thresholds.min_distinguishing
    and compared >= thresholds.min_markers
    and mismatched * 10_000 <= compared * thresholds.error_allowance.units
}

pub proof fn a_true_cross_is_earned(
  trio: Trio,
  markers: [Marker],
  evidence: Evidence,
  thresholds: Thresholds,
) {
  require trio.is_counted_by(evidence, markers)

  claim if judge(evidence, thresholds) returns :true_cross {
    earns_true_cross(trio, markers, thresholds)
  }
}

// However loose the thresholds, a self that was read correctly never passes for a cross.
pub proof fn a_self_is_never_accepted(
  trio: Trio,
  markers: [Marker],
  evidence: Evidence,
  thresholds: Thresholds,
) {
  require trio.is_counted_by(evidence, markers)
  require every m in markers { not trio.has_pair(m) or trio.fits_self(m) }

  claim judge(evidence, thresholds) is :self_pollination | :undecided(_)

  prove evidence.against_mother.count == 0
  prove evidence.against_self.count == 0
  prove evidence.cross_only.count == 0
}

// However strict the thresholds, a cross that was read correctly is never condemned.
pub proof fn a_cross_is_never_rejected(
  trio: Trio,
  markers: [Marker],
  evidence: Evidence,
  thresholds: Thresholds,
) {
  require trio.is_counted_by(evidence, markers)
  require every m in markers { not trio.has_pair(m) or trio.fits_cross(m) }

  claim judge(evidence, thresholds) is :true_cross | :undecided(_)

  prove evidence.against_mother.count == 0
  prove evidence.against_cross.count == 0
}

// Such a cross is accepted as soon as it has enough markers, beyond the allowance for errors.
pub proof fn a_clear_cross_is_accepted(
  trio: Trio,
  markers: [Marker],
  evidence: Evidence,
  thresholds: Thresholds,
) {
  require trio.is_counted_by(evidence, markers)
  require every m in markers { not trio.has_pair(m) or trio.fits_cross(m) }
  require evidence.against_cross.out_of >= thresholds.min_markers
  require (evidence.cross_only.count - thresholds.min_distinguishing) * 10_000
    >= evidence.cross_only.out_of * thresholds.error_allowance.units

  claim if judge(evidence, thresholds) returns verdict { verdict == :true_cross }

  prove evidence.against_mother.out_of >= evidence.against_cross.out_of
  prove evidence.against_mother.count == 0
  prove evidence.against_cross.count == 0
  prove evidence.self_only.count == 0
  prove evidence.self_only.out_of >= 0
  prove evidence.cross_only.out_of >= 0
}
