import test_tabs { BrowserTab, css, open_tab }
import ./screen { ages_at, measurement, ranges, years_at, years_under }
import ./steps { compare, enter, paste_curve }

with test_tabs

test "the first screen has three ranges, on a curve that is labeled as practice" {
  tab = open_tab("/")
  expect tab.is_visible("3 separate ranges")
  expect ranges(tab) == ["533–505 BC", "454–428 BC", "373–340 BC"]
  expect tab.texts(css(".ranges small")) == ["29 years", "27 years", "34 years"]
  expect tab.texts(css(".ranges .share")) == ["26.8%", "29.6%", "39.1%"]
  expect tab.is_visible("90 years in all, with 95.5% of the probability.")
  expect tab.has_text(css(".curve-name"), "Not for dating real finds")
}

test "README.md's example works as shown" {
  tab = open_tab("/")
  expect measurement(tab) == "2290 ± 15 BP"
  expect ranges(tab) == ["533–505 BC", "454–428 BC", "373–340 BC"]
  tab.click("Link all by tree rings")
  expect ["A", "B", "C"].map(it => tab.attribute("Ring of sample {it}", "aria-valuenow") else "")
    == ["5", "45", "110"]
  expect ranges(tab) == ["449–429 BC"]
  expect tab.texts(css(".slice h2")) == ["Timber 1"]
  expect tab.texts(css(".felling b")) == ["444–424 BC"]
}

test "the chart draws the same years and ages that the words give" {
  tab = open_tab("/")
  expect years_under(tab, ".hills .chosen") == [(533, 505), (454, 428), (373, 340)]
  expect years_under(tab, ".hills .column") == [(533, 505), (454, 428), (373, 340)]
  expect years_under(tab, ".shadow") == [(373, 340), (454, 428), (533, 505)]
  expect years_at(tab, ".match")[1..] == [441, 519]
  expect tab.texts(css(".column b")) == ["26.8%", "29.6%", "39.1%"]
  expect ages_at(tab, ".beam") == [2290, 2290]
  expect ages_at(tab, ".age-axis span").map(age => "{age}") == tab.texts(css(".age-axis span"))
}

test "each range's bar is as long as its share of the probability" {
  tab = open_tab("/")

  // The bars lie inside a border of three pixels.
  room = tab.bounding_box(css(".ranges")).width - 3.0
  shares = tab.bounding_boxes(css(".share-bar")).map(bar => (100.0 * bar.width / room).to_fixed(0))
  expect shares == ["27", "30", "39"]
}

test "a larger uncertainty merges the ranges, but not across one excluded year" {
  tab = open_tab("/")
  enter(tab, "Uncertainty, ± 1σ", "60")
  expect ranges(tab) == ["570–297 BC", "295–259 BC"]
}

test "the same precision gives a vague date on the plateau and a sharp one on the slope" {
  tab = open_tab("/")
  enter(tab, "Age, years BP", "2455")
  expect ranges(tab) == ["755–585 BC"] and tab.has_text(css(".reason"), "lingers")
  enter(tab, "Age, years BP", "2600")
  expect ranges(tab) == ["813–791 BC"] and tab.has_text(css(".reason"), "steep")
  expect tab.is_visible("1 range")
}

test "asking for less probability gives fewer years" {
  tab = open_tab("/")
  tab.click("68.3%")
  expect ranges(tab) == ["523–514 BC", "446–433 BC", "366–347 BC"]

  // The curve is at 2290.6 in both 437 and 353 BC, and the older year wins a tie.
  tab.type("Probability to cover", "10")
  expect ranges(tab) == ["437 BC"] and tab.texts(css(".level output")) == ["1.0%"]
}

fn explanation(tab: BrowserTab) -> Text { tab.texts(css(".reason")).join("") }

fn by_curve(stretches: Int) -> Text {
  "The curve matches this measurement best in {stretches} stretches, and the laboratory can't tell them apart. Less probable years lie between them, and are left out."
}

const all_by_tie = "A tie alone separates these ranges. Every year between them is just as probable as the last year chosen, but the probability was covered before its turn came."

const some_by_tie = "A tie alone separates some of the ranges. Every year between those is just as probable as the last year chosen, but the probability was covered before its turn came."

test "a wiggle's split is put down to the curve, though one of the years between ties" {
  // 460 BC ties with the last year chosen.
  tab = open_tab("/")
  enter(tab, "Age, years BP", "2200")
  expect ranges(tab) == ["497–461 BC", "335–255 BC"]
  expect tab.texts(css(".ranges .share")) == ["28.1%", "67.3%"]
  expect explanation(tab) == by_curve(2)
  tab.click("Link by rings")
  expect tab.is_checked("Link by rings") and explanation(tab) == by_curve(2)
}

test "the first screen mentions no tie, and doesn't call every year between less probable" {
  // 427 BC ties with 505 BC.
  expect explanation(open_tab("/")) == by_curve(3)
}

test "a few less probable years, or just one, are enough to make another stretch" {
  // Of the six years between the first two ranges, only 471 BC ties.
  tab = open_tab("/")
  enter(tab, "Age, years BP", "2250")
  expect ranges(tab) == ["517–477 BC", "470–438 BC", "352–327 BC"]
  expect explanation(tab) == by_curve(3)
  enter(tab, "Age, years BP", "2290")
  enter(tab, "Uncertainty, ± 1σ", "60")
  expect ranges(tab) == ["570–297 BC", "295–259 BC"]
  expect explanation(tab) == by_curve(2)
}

test "two ranges with just a tied year between them are one stretch" {
  // 391 BC ties at the first age, and 676 BC at the second.
  tab = open_tab("/")
  enter(tab, "Age, years BP", "2330")
  expect ranges(tab) == ["547–519 BC", "435–392 BC", "390–357 BC"]
  expect tab.is_visible("3 separate ranges")
  expect explanation(tab) == "{by_curve(2)} {some_by_tie}"
  enter(tab, "Age, years BP", "2464")
  expect ranges(tab) == ["759–677 BC", "675–589 BC"]
  expect explanation(tab) == all_by_tie
}

test "a split within a plateau is put down to a tie alone" {
  tab = open_tab("/")
  paste_curve(tab, "2000,2000\n2300,2300\n2500,2300\n2800,2600")
  tab.click("68.3%")
  expect ranges(tab) == ["551–405 BC", "350–332 BC"]
  expect tab.texts(css(".ranges .share")) == ["59.5%", "9.0%"]
  expect tab.has_text(css(".answer .alert"), "55 years that were left out are just as probable")
  expect explanation(tab) == all_by_tie
}

test "a tie within a plateau doesn't hide the wiggle beside it" {
  tab = open_tab("/")
  paste_curve(tab, "2000,2000\n2300,2300\n2500,2300\n2600,2500\n2800,2100")
  expect ranges(tab) == ["765–747 BC", "555–322 BC"]
  expect tab.texts(css(".ranges .share")) == ["7.1%", "88.5%"]
  expect explanation(tab) == by_curve(2)
  tab.click("68.3%")
  expect ranges(tab) == ["761–751 BC", "551–406 BC", "350–332 BC"]
  expect tab.texts(css(".ranges .share")) == ["4.8%", "55.2%", "8.4%"]
  expect tab.has_text(css(".answer .alert"), "56 years that were left out are just as probable")
  expect explanation(tab) == "{by_curve(2)} {some_by_tie}"
}

test "the probability can be from 0.1% to 99.9%" {
  tab = open_tab("/")
  (tenths, shown) = each(("1", "0.1%"), ("999", "99.9%"))
  tab.type("Probability to cover", tenths)
  expect tab.texts(css(".level output")) == [shown]
  expect tab.texts(css(".level button")) == ["68.3%", "95.4%", "99.7%"]
}

test "years can be written as cal BP" {
  tab = open_tab("/")
  tab.click("cal BP")
  expect ranges(tab) == ["2482–2454 cal BP", "2403–2377 cal BP", "2322–2289 cal BP"]
  expect tab.texts(css(".year-axis span")).first() == "2800 cal BP"
}

test "a measurement at the curve's end gets a warning, and one beyond it gets no date" {
  tab = open_tab("/")
  expect tab.count(css(".answer .alert")) == 0
  enter(tab, "Age, years BP", "2750")
  expect tab.has_text(css(".answer .alert"), "may lie beyond")
  enter(tab, "Age, years BP", "22900")
  expect tab.is_visible("No date") and ranges(tab).is_empty()
  expect tab.has_text(css(".reason"), "22900 ± 15 BP")
}

test "a range that stops only because the curve does gets a warning" {
  tab = open_tab("/")
  tab.click("99.7%")
  enter(tab, "Age, years BP", "2710")

  // The practice curve ends in 901 BC.
  expect ranges(tab) == ["901–823 BC"]
  expect tab.has_text(css(".answer"), "may lie beyond")
}

test "an uncertainty that makes no sense is turned down" {
  tab = open_tab("/")
  enter(tab, "Uncertainty, ± 1σ", each("0", "-5", "", "5001"))
  expect measurement(tab) == "2290 ± 15 BP"
}

test "Undo and Redo go a step at a time, and a change to nothing is no step" {
  tab = open_tab("/")
  tab.click("95.4%")
  expect tab.is_disabled("Undo")
  enter(tab, "Age, years BP", "2455")
  tab.type("Probability to cover", "500")
  tab.click("Undo")
  expect ranges(tab) == ["755–585 BC"]
  tab.press("ctrl+z")
  expect tab.value("Age, years BP") == "2290" and tab.is_disabled("Undo")
  tab.click("Redo")
  expect measurement(tab) == "2455 ± 15 BP"
}

test "a curve as long as IntCal opens close in on the samples" {
  tab = open_tab("/")
  paste_curve(tab, List.filled_by(11_001, i => "{5 * i},{5 * i},20").join("\n"))
  expect ranges(tab) == ["391–292 BC"]
  expect tab.texts(css(".year-axis span")) == ["500 BC", "400 BC", "300 BC", "200 BC"]
  tab.click("Whole curve")
  expect tab.texts(css(".year-axis span")).first() == "50000 BC"
}

test "the longest curve gives exact years, though its sums outgrow a JavaScript number" {
  set_time_limit(120s)
  tab = open_tab("/")
  tab.click("Select sample C")
  tab.click("Remove this sample")
  tab.click("Remove this sample")
  tab.click("cal BP")
  paste_curve(tab, "-999,2290\n100000,2290")

  // All 101,000 years tie, and the oldest 96,354 are exactly 95.4% of them.
  expect ranges(tab) == ["100000–3647 cal BP"]
}

test "a jagged curve with thousands of ranges doesn't freeze the page" {
  set_time_limit(240s)
  tab = open_tab("/")
  tab.click("Select sample C")
  tab.click("Remove this sample")
  tab.click("Remove this sample")
  paste_curve(tab, List.filled_by(100_001, i => "{i},{2290 + i % 2 * 900}").join("\n"))
  expect tab.texts(css(".answer h2")) == ["47,701 separate ranges"]
  expect explanation(tab) == by_curve(47_701)
}

test "the busiest page fits a phone" {
  set_time_limit(120s)
  tab = open_tab("/")
  tab.resize(360, 740)
  for i in 0..9 {
    tab.click("Add a sample")
    tab.type("Timber", "Timber {i % 4 + 1}")
  }

  tab.click("Link all by tree rings")
  name = "W".repeat(60)
  enter(tab, "Name of Timber 2", name)
  compare(tab, "Timber 2: {name}", "Timber 1")
  tab.click("Shape the curve")
  tab.click("cal BP")
  expect not tab.overflows_horizontally(css("html"))
}

test "the dashed line and the year labels are where the ranges say" {
  tab = open_tab("/")
  expect years_at(tab, ".year-axis span").map(year => "{year} BC")
    == tab.texts(css(".year-axis span"))

  // On a straight curve the line is two standard deviations out, at 13.5% of the peak's height.
  paste_curve(tab, "3000,3000,20\n2000,2000,20")
  (hill, line) = (tab.bounding_box(css(".hills .chosen")), tab.bounding_box(css(".waterline")))
  expect ((line.y - hill.y) / hill.height).to_fixed(2) == "0.86"
}

test "clicking and typing at random breaks nothing" {
  set_time_limit(120s)
  open_tab("/").run_random_steps(80)
}
