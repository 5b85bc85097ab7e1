import json
import random
import test_tabs { BrowserTab, css, open_tab }
import ../curve { Curve }
import ../survey { Survey }
import ../screen { ages_at, ranges, years_at }
import ../steps { hold, paste_curve, point_at_age }

with test_tabs

test "with no wiggles there is one range, until the curve is reset" {
  tab = open_tab("/")
  tab.click("Shape the curve")
  tab.type("Wiggle size", "0")
  expect ranges(tab) == ["443–362 BC"]
  tab.click("Reset the curve")
  expect ranges(tab).size == 3 and tab.is_disabled("Reset the curve")
}

test "pulling the plateau down to the measurement adds a range there" {
  tab = open_tab("/")
  tab.click("Shape the curve")
  hold(tab, "Curve at 701 BC")
  point_at_age(tab, 2400, bc: 701)
  point_at_age(tab, 2290, bc: 701)
  tab.pointer_up()
  expect tab.attribute("Curve at 701 BC", "aria-valuenow") == "2290"
  expect years_at(tab, ".dot:focus") == [701] and ages_at(tab, ".dot:focus") == [2290]
  expect ranges(tab).size == 4 and ranges(tab)[0].starts_with("71")
  expect tab.has_text(css(".curve-name"), "Practice curve, reshaped")
  expect tab.has_text(css(".curve-name"), "Invented. Not for dating real finds.")
  tab.click("Undo")
  expect ranges(tab).size == 3 and tab.is_disabled("Undo")
}

test "a bent curve isn't replaced by an experiment unasked, and a reset straightens it" {
  tab = open_tab("/")
  tab.click("Shape the curve")
  tab.press_in("Curve at 701 BC", "shift+down")
  tab.click("Three answers")
  tab.click("Cancel")
  expect tab.texts(css(".curve-name b")) == ["Practice curve, reshaped"]
  tab.click("Reset the curve")
  expect tab.texts(css(".curve-name b")) == ["Practice curve"]
}

test "going back to a pasted curve while shaping takes the dots away" {
  tab = open_tab("/")
  paste_curve(tab, "3000,3000\n2000,2000")
  tab.click("Practice")
  tab.click("Shape the curve")
  expect tab.count(css(".dot")) == 29 and tab.is_visible("Wiggle size")
  tab.click("Pasted")
  expect tab.count(css(".dot")) == 0 and not tab.is_visible("Wiggle size")
}

// The page writes the curve's age only at its dots, so the rest is read from what it has saved.
fn saved_shape(tab: BrowserTab) -> Shape {
  text = tab.stored(:local, "survey") else return Shape {}
  (json.try_decode<Survey>(text) else panic("unreadable")).shape
}

test "fifty presses of Up raise a smooth bump, and not a step" {
  tab = open_tab("/")
  tab.click("Shape the curve")
  before = Curve(saved_shape(tab).knots())
  for _ in 0..50 { tab.press_in("Curve at 701 BC", "up") }
  after = Curve(saved_shape(tab).knots())
  rises = [741, 731, 721, 701, 681, 671, 661].map(
    bc => after.at(bc + 1949).age - before.at(bc + 1949).age
  )
  expect rises == [0.0, 10.0, 28.0, 50.0, 28.0, 10.0, 0.0]
}

type Interruption = nothing | undo | reload

test "each run of arrow presses on a dot ends within 2 years of one drag by that amount" {
  set_time_limit(120s)
  interruption = each(Interruption.all)
  tab = open_tab("/")
  tab.click("Shape the curve")
  var rng = random.new(u64(Int(interruption)))

  // Neighboring dots share some of the curve, and the last dot is at its end.
  for bc in [701, 676, 701, 201] {
    var dragged = saved_shape(tab), amount = 0
    dot = "Curve at {bc} BC"
    for press in 0..20 {
      (key, step) = [
        ("up", 1), ("up", 1), ("up", 1), ("up", 1), ("down", -1), ("shift+down", -10),
      ][rng.below(6)]
      tab.press_in(dot, key)
      amount += step
      if press == 10 and interruption == :undo {
        tab.press("ctrl+z")
        amount -= step
      } else if press == 10 and interruption == :reload {
        tab.reload()
        tab.click("Shape the curve")
      }
    }

    dragged.pull(bc + 1949, amount)
    pressed = saved_shape(tab)
    for i, pull in dragged.pulls { expect (pressed.pulls[i] - pull).abs() <= 2 }
  }
}

test "presses start afresh from a curve that was reset, and keep a new wiggle size" {
  tab = open_tab("/")
  tab.click("Shape the curve")
  tab.press_in("Curve at 701 BC", "shift+up")
  tab.click("Reset the curve")
  tab.press_in("Curve at 701 BC", "shift+up")
  tab.type("Wiggle size", "50")
  tab.press_in("Curve at 701 BC", "up")
  shape = saved_shape(tab)
  expect shape.pulls.max() == 11 and shape.wiggle == 50
}
