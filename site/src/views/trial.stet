// Pointing at a year tries it as the selected sample's true year. Its partners move with it like
// the teeth of a comb, which shows why most years stop fitting.
import ../bench
import ../sample { Sample }
import ../viewing
import ../wording

pub view Trial() {
  dating = bench.finding.outcome.dating() else return

  if viewing.tried_year is some(year) {
    x = viewing.shown.x(year)
    <div class="trial" class.flipped={x > 50.0} style.left="{x}%">
      <p><b>{viewing.notation.year(year)}</b> <span>{wording.year_chance(dating, year)}</span></p>
    </div>
    <Comb year={year}/>
  } else if bench.has_partners {
    <Comb year={dating.best_year}/>
  }
}

view Comb(year: Int) {
  <div class="comb" aria-hidden="true">
    if bench.has_partners {
      for sample in bench.linked_in(bench.sample.timber) {
        <Tooth sample={sample} year={year + sample.ring - bench.sample.ring}/>
      }
    } else {
      <Tooth sample={bench.sample} year={year}/>
    }
  </div>
}

// A sample at its measured age, with a line that shows how far it misses the curve.
view Tooth(sample: Sample, year: Int) {
  (x, y) = (viewing.shown.x(year), viewing.shown.y(F64(sample.age)))

  <div class="tooth sample-{sample.letter.name}" style.left="{x}%">
    if bench.calibration_curve.has(year) {
      on_curve = viewing.shown.y(bench.calibration_curve.at(year).age)
      <span
        class="miss"
        style.top="{min(y, on_curve)}%"
        style.height="{(y - on_curve).abs()}%"
      ></span>
    }
    <span class="letter" style.top="{y}%">{sample.letter.capital()}</span>
  </div>
}
