// Ways for page tests to read the page, none of which changes it. The dates that they expect on the
// practice curve were worked out by a separate program, in floating point.
import test_tabs { BrowserTab, css }

pub fn measurement(tab: BrowserTab) -> Text { tab.texts(css(".center b")).join("") }

pub fn ranges(tab: BrowserTab) -> List<Text> { tab.texts(css(".ranges b")) }

// The cells under a heading of "All the dates".
pub fn table_column(tab: BrowserTab, heading: Str) -> List<Text> {
  cells = tab.texts(css(".results td[data-label='{heading}']"))
  if cells.is_empty() { panic("the table has no column {heading}") }
  cells
}

// The first and last year BC under each match, measured in pixels against the practice curve's
// plot, which runs from 901 to 201 BC.
pub fn years_under(tab: BrowserTab, selector: Str) -> List<(Int, Int)> {
  plot = tab.bounding_box(css(".plot"))
  tab.bounding_boxes(css(selector)).map(box => {
    from = 701.0 * (box.x - plot.x) / plot.width
    to = from + 701.0 * box.width / plot.width
    (901 - from.round().to_int_clamped(), 902 - to.round().to_int_clamped())
  })
}

// The year BC at the middle of each match.
pub fn years_at(tab: BrowserTab, selector: Str) -> List<Int> {
  plot = tab.bounding_box(css(".plot"))
  tab.bounding_boxes(css(selector)).map(box => {
    901 - (701.0 * (box.x + box.width / 2.0 - plot.x) / plot.width).floor().to_int_clamped()
  })
}

// The age at the middle of each match, while the age axis runs from 2050 to 2800.
pub fn ages_at(tab: BrowserTab, selector: Str) -> List<Int> {
  plot = tab.bounding_box(css(".plot"))
  tab.bounding_boxes(css(selector)).map(box => {
    (2800.0 - 750.0 * (box.y + box.height / 2.0 - plot.y) / plot.height).round().to_int_clamped()
  })
}

// The probabilities that the first is older, of the same year and younger.
pub fn order(tab: BrowserTab) -> List<Text> { tab.texts(css(".order dd")) }

pub fn gaps(tab: BrowserTab) -> List<Text> {
  chances = tab.texts(css(".gaps span"))
  List.filled_by(chances.size, i => "{tab.texts(css(".gaps b"))[i]} ({chances[i]})")
}
