// How probable each gap is, drawn as the likely years are. Older is to the left here too.
import ../comparison { Gap }
import ../frame { Frame }
import ./hills { Landscape }

pub view GapChart(gap: Gap, chances: [Text]) {
  peak = gap.odds.weights.max() else panic("there are no gaps")
  (odds, ranges) = (gap.odds.as_years(), gap.ranges.map(it => it.as_years()))
  waterline = odds.lowest_in(ranges)
  shown = frame_for(gap, min(waterline, peak / 1000))

  <div class="gap-chart" role="img" aria-label="How probable each gap is">
    <div class="gap-hills">
      <Landscape
        frame={shown}
        odds={odds}
        ranges={ranges}
        chances={chances}
        waterline={waterline}
        peak={peak}
      />
      if shown.has(0) { <div class="no-gap" style.left="{shown.x(0)}%"></div> }
    </div>
    <div class="gap-axis">
      ticks = shown.year_ticks(:before_present)
      zero_at = ticks.find(0) else 0
      for i, years in ticks key years {
        <span class.minor={(i - zero_at) % 2 != 0} style.left="{shown.x(years)}%">
          {signed(years)}
        </span>
      }
    </div>
    <p>"Years by which the first is older (+) or younger (−)"</p>
  </div>
}

// Shows every gap that weighs at least `lightest`, with a margin. There are no ages to show.
fn frame_for(gap: Gap, lightest: Int) -> Frame {
  from = gap.odds.weights.find_where(it => it >= lightest) else panic("no gap is in a range")
  to = gap.odds.weights.find_last_where(it => it >= lightest) else from
  margin = 10 + (to - from) / 20
  Frame {
    oldest: gap.odds.least + to + margin,
    youngest: gap.odds.least + from - margin,
    low_age: 0,
    high_age: 1,
  }
}

fn signed(years: Int) -> Text {
  if years > 0 { return "+{years}" }
  if years < 0 { "−{-years}" } else { "0" }
}
