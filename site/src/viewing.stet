// How the survey is being looked at. Nothing here changes a date.
import ./bench
import ./calendar { Notation }
import ./frame { Frame }
import ./gesture

pub var notation = Notation.bc_ad

pub live shown = gesture.held_frame else @fitted

live fitted = Frame.around(
  bench.calibration_curve,
  bench.calibration_curve.oldest(),
  bench.calibration_curve.youngest,
  bench.samples,
)

pub fn set_notation(notation: Notation) { @notation = notation }
