// Ways for page tests to act on the page. To read it, they use screen.tests.
import test_tabs { BrowserTab, css }
import extra/data_table/clipboard_text
import ./sheet { SheetRow, read_sheet }

pub fn enter(tab: BrowserTab, field: Str, text: Str) {
  tab.type(field, text)
  tab.press_in(field, "enter")
}

// Selects a sample, and enters its measurement.
pub fn measure(tab: BrowserTab, letter: Str, age: Int, error: Int) {
  tab.click("Select sample {letter}")
  enter(tab, "Age, years BP", "{age}")
  enter(tab, "Uncertainty, ± 1σ", "{error}")
}

// Links the selected sample.
pub fn link_at_ring(tab: BrowserTab, ring: Int) {
  enter(tab, "Rings from outside", "{ring}")
  tab.click("Link by rings")
}

// Links the example in Timber 1, and D, E and F in Timber 2. F is left selected.
pub fn link_two_timbers(tab: BrowserTab) {
  for i, (age, ring) in [(2350, 0), (2270, 30), (2225, 70)] {
    tab.click("Add a sample")
    if i == 0 { tab.type("Timber", "Timber 2") }
    enter(tab, "Age, years BP", "{age}")
    enter(tab, "Uncertainty, ± 1σ", "20")
    enter(tab, "Rings from outside", "{ring}")
  }

  tab.click("Link all by tree rings")
}

pub fn paste_curve(tab: BrowserTab, rows: Str) {
  tab.click("Paste a curve")
  tab.paste("Rows of the curve", rows)
  tab.click("Use this curve")
}

pub fn compare(tab: BrowserTab, first: Str, second: Str) {
  tab.type("First", first)
  tab.type("Second", second)
}

// Copies the dates for a spreadsheet, and returns the rows that were copied.
pub fn copy_sheet(tab: BrowserTab) -> List<SheetRow> {
  tab.click("Copy for a spreadsheet")
  read_sheet(clipboard_text.read(tab.copied() else ""))
}

// Copies the comparison, and returns the lines that were copied.
pub fn copy_comparison_lines(tab: BrowserTab) -> List<Text> {
  tab.click("Copy the comparison")
  (tab.copied() else "").lines().map(line => copy line)
}

// Presses the mouse on something, and doesn't let go.
pub fn hold(tab: BrowserTab, target: Str) {
  tab.hover(target)
  tab.pointer_down()
}

// Moves the pointer to an age and a year BC on the practice curve's plot, whose axes run from
// 2050 to 2800 and from 901 to 201 BC.
pub fn point_at_age(tab: BrowserTab, age: Int, bc: Int = 880) {
  plot = tab.bounding_box(css(".plot"))
  x = plot.width * (901.5 - F64(bc)) / 701.0
  tab.point_at(css(".plot"), x, plot.height * F64(2800 - age) / 750.0)
}

pub fn drag_to_age(tab: BrowserTab, handle: Str, age: Int) {
  hold(tab, handle)
  point_at_age(tab, age)
  tab.pointer_up()
}
