// Ways to read the page back. The dates that page tests expect on the practice curve were worked
// out by a separate program, in floating point.
import test_tabs { BrowserTab, css }

pub fn ranges(tab: BrowserTab) -> List<Text> { tab.texts(css(".ranges b")) }

// The first and last year BC under each match, measured in pixels against the practice curve's
// plot, which runs from 901 to 201 BC.
pub fn years_under(tab: BrowserTab, selector: Str) -> List<(Int, Int)> {
  plot = tab.bounding_box(css(".plot"))
  tab.bounding_boxes(css(selector)).map(box => {
    from = 701.0 * (box.x - plot.x) / plot.width
    to = from + 701.0 * box.width / plot.width
    (901 - from.round().to_int_clamped(), 902 - to.round().to_int_clamped())
  })
}

// The year BC at the middle of each match.
pub fn years_at(tab: BrowserTab, selector: Str) -> List<Int> {
  plot = tab.bounding_box(css(".plot"))
  tab.bounding_boxes(css(selector)).map(box => {
    901 - (701.0 * (box.x + box.width / 2.0 - plot.x) / plot.width).floor().to_int_clamped()
  })
}

// The age at the middle of each match, while the age axis runs from 2050 to 2800.
pub fn ages_at(tab: BrowserTab, selector: Str) -> List<Int> {
  plot = tab.bounding_box(css(".plot"))
  tab.bounding_boxes(css(selector)).map(box => {
    (2800.0 - 750.0 * (box.y + box.height / 2.0 - plot.y) / plot.height).round().to_int_clamped()
  })
}

pub fn enter(tab: BrowserTab, field: Str, text: Str) {
  tab.type(field, text)
  tab.press_in(field, "enter")
}

pub fn measurement(tab: BrowserTab) -> Text { tab.texts(css(".center b")).join("") }

// Moves the pointer to an age and a year BC on those same axes.
pub fn point_at_age(tab: BrowserTab, age: Int, bc: Int = 880) {
  plot = tab.bounding_box(css(".plot"))
  x = plot.width * (901.5 - F64(bc)) / 701.0
  tab.point_at(css(".plot"), x, plot.height * F64(2800 - age) / 750.0)
}

pub fn paste_curve(tab: BrowserTab, rows: Str) {
  tab.click("Paste a curve")
  tab.paste("Rows of the curve", rows)
  tab.click("Use this curve")
}

// Links the example in Timber 1, and D, E and F in Timber 2. F is left selected.
pub fn link_two_timbers(tab: BrowserTab) {
  for i, (age, ring) in [(2350, 0), (2270, 30), (2225, 70)] {
    tab.click("Add a sample")
    if i == 0 { tab.type("Timber", "Timber 2") }
    enter(tab, "Age, years BP", "{age}")
    enter(tab, "Uncertainty, ± 1σ", "20")
    enter(tab, "Rings from outside", "{ring}")
  }

  tab.click("Link all by tree rings")
}

pub fn compare(tab: BrowserTab, first: Str, second: Str) {
  tab.type("First", first)
  tab.type("Second", second)
}

// The probabilities that the first is older, of the same year and younger.
pub fn order(tab: BrowserTab) -> List<Text> { tab.texts(css(".order dd")) }

pub fn gaps(tab: BrowserTab) -> List<Text> {
  chances = tab.texts(css(".gaps span"))
  List.filled_by(chances.size, i => "{tab.texts(css(".gaps b"))[i]} ({chances[i]})")
}
