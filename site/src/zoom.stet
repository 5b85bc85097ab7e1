// Decides which years the chart shows.
import ./calibration { Outcome }
import ./curve { Curve }
import ./frame { Frame }
import ./linking { Findings }

pub table Zoom | label: Str {
  whole_curve  | "Whole curve"
  all_samples  | "All samples"
  this_sample  | "This sample"
}

// On a real curve of 55,000 years, a range would be thinner than a pixel.
pub fn Zoom.usual_for(curve: Curve) -> Zoom {
  if curve.oldest() - curve.youngest > 2000 { :all_samples } else { :whole_curve }
}

pub fn Zoom.frame(self, curve: Curve, findings: Findings, selected: Size) -> Frame {
  shown = if self == :this_sample {
    findings.samples[selected..selected + 1]
  } else {
    findings.samples[..]
  }

  var years = shown.flat_map(finding => ends_of(finding.outcome))
  if self != :this_sample {
    years += shown.flat_map(finding => ends_of(finding.alone))
    for outer in findings.outermost_rings {
      if outer is some(outcome) { years += ends_of(outcome) }
    }
  }

  (oldest, youngest) = (years.max() else curve.oldest(), years.min() else curve.youngest)

  // The outermost ring wasn't measured, so it may lie beyond the curve's end.
  (first, last) = (max(oldest, curve.oldest()), min(youngest, curve.youngest))
  margin = if self == :whole_curve { first - last } else { 20 + (oldest - youngest) / 3 }
  samples = shown.map(finding => finding.sample)
  Frame.around(curve, min(first, oldest + margin), max(last, youngest - margin), samples)
}

fn ends_of(outcome: Outcome) -> List<Int> {
  :dated(dating) = outcome else return []
  dating.ranges.flat_map(range => [range.youngest, range.oldest])
}
