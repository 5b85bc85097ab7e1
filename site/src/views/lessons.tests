// These tests check that each story comes true.
import test_tabs { BrowserTab, css, open_tab }
import ../reading { enter, measurement, paste_curve, point_at_age, ranges }

with test_tabs

test "two of three ranges merge at the wiggle's crest" {
  tab = open_tab("/")
  tab.click("Three answers")
  expect ranges(tab).size == 3
  enter(tab, "Age, years BP", "2360")
  expect ranges(tab).size == 2
}

test "a rougher result has one range" {
  tab = open_tab("/")
  tab.click("A rougher result")
  expect ranges(tab).size == 1
}

test "precision doesn't help on the plateau, and the slope gives 23 years" {
  tab = open_tab("/")
  tab.click("Precise but vague")
  enter(tab, "Uncertainty, ± 1σ", "1")
  expect tab.texts(css(".extent"))[0] == "160 years"
  tab.click("A lucky sample")
  expect tab.texts(css(".extent"))[0] == "23 years"
}

test "turning the wiggles up splits the range" {
  tab = open_tab("/")
  tab.click("No wiggles")
  expect ranges(tab) == ["443–362 BC"]
  tab.type("Wiggle size", "100")
  expect ranges(tab).size == 3
}

test "a lesson asks before it replaces named samples, keeps a pasted curve, and can be undone" {
  tab = open_tab("/")
  enter(tab, "Name", "Kurgan 4")
  paste_curve(tab, "3000,3000\n2000,2000")
  tab.click("Count the rings")
  tab.click("Cancel")
  expect tab.value("Name") == "Kurgan 4"
  tab.click("Count the rings")
  tab.click("Replace")
  expect ranges(tab) == ["449–429 BC"] and tab.is_visible("Pasted")
  tab.click("Undo")
  expect tab.value("Name") == "Kurgan 4"
}

test "a lesson asks before it replaces numbers that no story says to change" {
  tab = open_tab("/")
  (letter, field) =
    each(("B", "Age, years BP"), ("C", "Uncertainty, ± 1σ"), ("A", "Rings from outside"))
  tab.click("Select sample {letter}")
  enter(tab, field, "2431")
  tab.click("Three answers")
  tab.click("Cancel")
  expect tab.value(field) == "2431"
}

test "on a pasted curve, a lesson asks before it replaces even the first measurement" {
  tab = open_tab("/")
  paste_curve(tab, "3000,3000\n2000,2000")
  enter(tab, "Age, years BP", "2431")
  tab.click("Three answers")
  tab.click("Cancel")
  expect tab.value("Age, years BP") == "2431"
}

test "someone who only follows the stories is never asked" {
  tab = open_tab("/")
  for title in tab.texts(css(".choices button")) + ["Three answers"] {
    tab.press_in("Center of the measurement", "up")
    tab.press_in("Upper edge of the measurement", "up")
    tab.click(title)
    expect tab.count(css("dialog")) == 0
  }
}

fn drag_center_to(tab: BrowserTab, age: Int) {
  tab.hover("Center of the measurement")
  tab.pointer_down()
  point_at_age(tab, age)
  tab.pointer_up()
}

test "a typed age is work through a drag and a reload, until a lesson replaces it" {
  tab = open_tab("/")
  enter(tab, "Age, years BP", "2412")
  drag_center_to(tab, 2420)
  tab.reload()
  tab.click("A lucky sample")
  tab.click("Cancel")
  expect measurement(tab) == "2420 ± 15 BP"
  tab.click("A lucky sample")
  tab.click("Replace")
  expect measurement(tab) == "2600 ± 15 BP"
  drag_center_to(tab, 2500)
  expect measurement(tab) == "2500 ± 15 BP"
  tab.click("Three answers")
  expect tab.count(css("dialog")) == 0 and measurement(tab) == "2290 ± 15 BP"
}
