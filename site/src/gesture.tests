import test_tabs { BrowserTab, css, open_tab }
import ./screen { ages_at, measurement, ranges }
import ./steps { drag_to_age, hold, paste_curve, point_at_age }

with test_tabs

test "the dates follow the center while it's dragged, and the drag is one step of Undo" {
  tab = open_tab("/")
  hold(tab, "Center of the measurement")
  point_at_age(tab, 2600)
  expect ranges(tab) == ["813–791 BC"]
  point_at_age(tab, 2455)
  tab.pointer_up()
  point_at_age(tab, 2200)
  expect ranges(tab) == ["755–585 BC"]
  expect ages_at(tab, ".handle") == [2485, 2455, 2425]
  tab.click("Undo")
  expect measurement(tab) == "2290 ± 15 BP" and tab.is_disabled("Undo")
}

test "either edge sets the uncertainty, which stops at 1" {
  tab = open_tab("/")
  drag_to_age(tab, "Upper edge of the measurement", 2410)
  expect measurement(tab) == "2290 ± 60 BP"
  hold(tab, "Lower edge of the measurement")
  point_at_age(tab, 2250)
  expect measurement(tab) == "2290 ± 20 BP"
  point_at_age(tab, 2500)
  expect measurement(tab) == "2290 ± 1 BP"
}

test "a drag off the top stops at the axis's end, and the axis waits for it to be let go" {
  tab = open_tab("/")
  hold(tab, "Center of the measurement")
  point_at_age(tab, 2900)
  expect measurement(tab) == "2800 ± 15 BP" and ages_at(tab, ".beam") == [2800, 2800]
  tab.pointer_up()
  expect tab.bounding_box("Upper edge of the measurement").y
    > tab.bounding_box(css(".plot")).y - 10.0
}

test "Escape or Undo in the middle of a drag puts the measurement back for good" {
  tab = open_tab("/")
  hold(tab, "Center of the measurement")
  point_at_age(tab, 2600)
  tab.press(each("escape", "ctrl+z"))
  point_at_age(tab, 2500)
  tab.pointer_up()
  expect measurement(tab) == "2290 ± 15 BP" and tab.is_disabled("Undo")
}

test "a second finger neither takes over a drag nor ends it" {
  tab = open_tab("/")
  tab.finger_down("Center of the measurement", 14.0, 14.0)
  tab.finger_down("Lower edge of the measurement", 9.0, 9.0, finger: 2)
  tab.finger_move(css(".plot"), 0.0, 260.0, finger: 2)
  tab.finger_up(finger: 2)
  expect measurement(tab) == "2290 ± 15 BP"
  tab.finger_move(css(".plot"), 0.0, -20.0)
  tab.finger_up()
  expect measurement(tab) == "2800 ± 15 BP"
}

test "a touch that the browser cancels puts the measurement back" {
  tab = open_tab("/")
  tab.finger_down("Center of the measurement", 14.0, 14.0)
  tab.finger_move(css(".plot"), 0.0, -20.0)
  expect measurement(tab) == "2800 ± 15 BP"
  tab.cancel_touch()
  expect measurement(tab) == "2290 ± 15 BP" and tab.is_disabled("Undo")
}

test "a touch that the browser cancels puts a slider back" {
  tab = open_tab("/")
  tab.finger_down("Probability to cover", 20.0, 8.0)
  tab.finger_move("Probability to cover", 50.0, 8.0)
  expect tab.texts(css(".level output")) != ["95.4%"]
  tab.cancel_touch()
  expect tab.texts(css(".level output")) == ["95.4%"]
}

test "a drag whose pin has vanished doesn't come back with its old axes" {
  tab = open_tab("/")
  tab.click("Link all by tree rings")
  hold(tab, "Ring of sample C")
  tab.press("ctrl+z")
  tab.pointer_up()
  paste_curve(tab, "3000,3000\n2000,2000")
  years = tab.texts(css(".year-axis span"))
  tab.point_at("Probability to cover", 50.0, 8.0)
  tab.pointer_down()
  expect tab.texts(css(".year-axis span")) == years
}

type Ending = lift | cancel | escape | undo

test "however any drag ends, the page shows what it has saved, and can be pointed at" {
  set_time_limit(120s)
  ending = each(Ending.all)
  tab = open_tab("/")
  tab.resize(1280, 1400)
  tab.click("Link all by tree rings")
  for target in [
    "Center of the measurement",
    "Upper edge of the measurement",
    "Ring of sample B",
    "Probability to cover",
    "Wiggle size",
    "Curve at 451 BC",
  ] {
    tab.click("Shape the curve")
    before = dates(tab)
    tab.finger_down(target, 8.0, 8.0)
    tab.finger_move(target, 48.0, -8.0)
    expect dates(tab) != before
    match ending {
      :lift => {}
      :cancel => tab.cancel_touch()
      :escape => tab.press("escape")
      :undo => tab.press("ctrl+z")
    }

    if ending != :cancel { tab.finger_up() }
    shown = dates(tab)
    expect (shown == before) == (ending != :lift)
    sliders = (tab.value("Probability to cover"), tab.value("Wiggle size"))
    tab.click("Shape the curve")
    tab.point_at(css(".hills"), 20.0, 60.0)
    expect tab.count(css(".trial")) == 1
    tab.reload()
    tab.click("Shape the curve")
    expect dates(tab) == shown
    expect (tab.value("Probability to cover"), tab.value("Wiggle size")) == sliders
    tab.click("Shape the curve")
  }
}

fn dates(tab: BrowserTab) -> List<Text> { tab.texts(css(".results td")) }

test "the arrow keys work the handles" {
  tab = open_tab("/")
  tab.press_in("Center of the measurement", "shift+up")
  tab.press_in("Center of the measurement", "down")
  tab.press_in("Upper edge of the measurement", "up")
  expect measurement(tab) == "2299 ± 16 BP"
}
