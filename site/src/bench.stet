// The survey that is being worked on, and the dates that follow from it.
import ./curve { Curve }
import ./linking
import ./survey { Edit, Survey }

pub var current = Survey.example()

live shape = @current.shape
pub live calibration_curve = Curve(@shape.knots())
pub live samples = @current.samples
pub live level = @current.level
pub live findings = linking.date_all(@calibration_curve, @samples, @level)

pub live sample = @samples[@current.selected]
pub live finding = @findings.samples[@current.selected]

pub fn make(change: Edit) { @current.apply(change) }
