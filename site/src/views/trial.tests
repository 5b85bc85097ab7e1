import test_tabs { css, open_tab }
import ../screen { ages_at, years_at }
import ../steps { point_at_age }

with test_tabs

test "pointing at a year gives its probability, and says whether it's in a range" {
  tab = open_tab("/")
  point_at_age(tab, 2600, bc: 353)
  expect tab.texts(css(".trial p > *")) == ["353 BC", "1.82%, in a range"]
  point_at_age(tab, 2600, bc: 700)
  expect tab.texts(css(".trial p > *")) == ["700 BC", "<0.01%, left out"]
  tab.hover("Add a sample")
  expect tab.count(css(".trial")) == 0
}

test "linked samples rest at their best fit, and keep their spacing as they're slid along" {
  tab = open_tab("/")
  tab.click("Link all by tree rings")
  tab.click("Select sample B")
  expect years_at(tab, ".tooth .letter") == [439, 479, 544]
  point_at_age(tab, 2600, bc: 850)
  expect years_at(tab, ".tooth .letter") == [810, 850, 915]
  expect ages_at(tab, ".tooth .letter") == [2290, 2220, 2355]

  // Each line runs from its sample to the curve, which is at 2336, 2352 and 2219 in these years.
  point_at_age(tab, 2600, bc: 416)
  expect ages_at(tab, ".miss") == [2313, 2286, 2287]
}

test "pointing still works after a slider is let go where it began" {
  tab = open_tab("/")
  tab.point_at("Probability to cover", 50.0, 8.0)
  tab.pointer_down()
  tab.pointer_up()
  tab.pointer_down()
  tab.point_at("Probability to cover", 80.0, 8.0)
  tab.point_at("Probability to cover", 50.0, 8.0)
  tab.pointer_up()
  point_at_age(tab, 2600, bc: 700)
  expect tab.count(css(".trial")) == 1
}

test "the keyboard can try a year too, starting from the best one" {
  tab = open_tab("/")
  tab.press_in("Year to try", "right")
  expect tab.texts(css(".trial b")) == ["436 BC"]
  tab.press("shift+left")
  expect tab.texts(css(".trial b")) == ["446 BC"]
  tab.press("tab")
  expect tab.count(css(".trial")) == 0
}

test "the keyboard shows all that the pointer does, as far as each end of the chart" {
  tab = open_tab("/")
  tab.click("Link all by tree rings")

  // The best year is 439 BC, and a page is 70 of the chart's 701 years.
  (key, times, bc) =
    each(("left", 3, 442), ("up", 1, 438), ("pageup", 4, 201), ("pagedown", 7, 901))
  point_at_age(tab, 2600, bc: bc)
  pointed = (tab.texts(css(".trial p > *")), years_at(tab, ".tooth .letter"))
  tab.hover("Add a sample")
  for _ in 0..times { tab.press_in("Year to try", key) }
  expect (tab.texts(css(".trial p > *")), years_at(tab, ".tooth .letter")) == pointed
  expect tab.attribute("Year to try", "aria-valuetext") == pointed.0.join(": ")
}
