// To `type` here is to leave the entry unfinished, without pressing Enter.
import test_tabs { BrowserTab, css, open_tab }
import ../reading { measurement, point_at_age }

with test_tabs

fn measurements(tab: BrowserTab) -> List<Text> { tab.texts(css(".results td:nth-child(2)")) }

test "an entry is kept when the mouse clicks or drags another sample's pin" {
  tab = open_tab("/")
  tab.click("Count the rings")
  tab.type("Age, years BP", "2400")
  tab.click("Ring of sample C")
  expect measurement(tab) == "2355 ± 20 BP" and measurements(tab)[0] == "2400 ± 15 BP"
  expect tab.texts(css(".felling b")) == ["422–407 BC (poor fit)"]
  tab.click("Undo")
  expect measurements(tab)[0] == "2290 ± 15 BP" and tab.texts(css(".felling b")) == ["444–424 BC"]

  tab.click("Select sample A")
  tab.type("Name", "Post")
  tab.hover("Ring of sample C")
  tab.pointer_down()

  // The timber shows 150 rings, so this is ring 30.
  tab.point_at(css(".timber"), 0.8 * tab.bounding_box(css(".timber")).width, 30.0)
  tab.pointer_up()
  expect tab.value("Rings from outside") == "30"
  expect tab.texts(css(".results td:nth-child(1)"))[0] == "A Post"
}

test "the first drag after typing moves the handle, and each is a step of Undo" {
  tab = open_tab("/")
  tab.type("Uncertainty, ± 1σ", "30")
  tab.hover("Center of the measurement")
  tab.pointer_down()
  point_at_age(tab, 2400)
  tab.pointer_up()
  expect measurement(tab) == "2400 ± 30 BP"
  tab.click("Undo")
  expect measurement(tab) == "2290 ± 30 BP"
  tab.click("Undo")
  expect measurement(tab) == "2290 ± 15 BP"
}
