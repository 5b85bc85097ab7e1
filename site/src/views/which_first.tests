import test_tabs { BrowserTab, css, open_tab }
import ../screen { gaps, order }
import ../steps {
  compare, copy_comparison_lines, copy_sheet, enter, hold, link_two_timbers, measure, paste_curve,
  point_at_age,
}

with test_tabs

const a = "Sample A: Beam, outer wood"
const b = "Sample B: Beam, middle wood"

fn choices(tab: BrowserTab) -> (Text, Text) { (tab.value("First"), tab.value("Second")) }

test "the menus start empty, and list the timbers in use before the samples" {
  tab = open_tab("/")
  expect choices(tab) == ("", "") and order(tab).is_empty()
  link_two_timbers(tab)
  enter(tab, "Name of Timber 2", "North mound")
  expect tab.texts(css(".menus label:first-child option")).filter(it => it != "") == [
    "Timber 1",
    "Timber 2: North mound",
    a,
    b,
    "Sample C: Beam, heartwood",
    "Sample D",
    "Sample E",
    "Sample F",
  ]
  compare(tab, a, a)
  expect order(tab).is_empty() and tab.has_text(css(".comparison"), "two different dates")
}

test "two timbers whose ranges overlap have a clear order, which swapping only turns round" {
  tab = open_tab("/")
  link_two_timbers(tab)
  compare(tab, "Timber 1", "Timber 2")
  expect order(tab) == ["98.4%", "0.4%", "1.1%"] and gaps(tab) == ["2–36 years older (95.6%)"]
  expect tab.has_text(css(".comparison"), "A burial may be later")
  tab.click("68.3%")
  expect order(tab) == ["98.4%", "0.4%", "1.1%"] and gaps(tab) == ["10–27 years older (69.2%)"]
  tab.click("95.4%")
  compare(tab, "Timber 2", "Timber 1")
  expect order(tab) == ["1.1%", "0.4%", "98.4%"] and gaps(tab) == ["2–36 years younger (95.6%)"]
}

test "samples of two timbers compare at their linked dates, and still do after a reload" {
  tab = open_tab("/")
  link_two_timbers(tab)
  compare(tab, a, "Sample E")
  for _ in 0..2 {
    expect order(tab) == ["21.4%", "3.4%", "75.2%"]
    expect gaps(tab) == ["from 23 years younger to 11 years older (95.6%)"]
    enter(tab, "Name of Timber 2", "North mound")
    tab.reload()
  }

  expect choices(tab) == ("sample-a", "sample-e") and tab.value("Name of Timber 2") == "North mound"
}

test "the rings settle two choices from one timber" {
  tab = open_tab("/")
  link_two_timbers(tab)
  (first, second, chances, gap) = each(
    (b, "Timber 1", "100% 0% 0%", "exactly 45 years older"),
    (a, b, "0% 0% 100%", "exactly 40 years younger"),
    ("Timber 2", "Sample D", "0% 100% 0%", "the same year"),
  )
  compare(tab, first, second)
  expect order(tab).join(" ") == chances and gaps(tab) == ["{gap} (100%)"]
  expect tab.texts(css(".basis")) == ["Both are from one timber, so the rings settle it."]
}

test "trouble in one timber is said to be its own, and leaves the other as it was" {
  tab = open_tab("/")
  link_two_timbers(tab)
  compare(tab, "Timber 1", "Timber 2")
  tab.click("Select sample E")
  enter(tab, "Age, years BP", "2450")
  expect tab.texts(css(".felling b")) == ["444–424 BC", "392–373 BC (poor fit)"]
  expect order(tab) == [">99.9%", "<0.1%", "<0.1%"] and gaps(tab) == ["38–66 years older (95.9%)"]
  expect tab.texts(css(".comparison .alert")).map(it => it.cut(':').0)
    == ["Timber 2 — The linked samples disagree"]

  enter(tab, "Age, years BP", "5000")
  expect tab.texts(css(".felling b")) == ["444–424 BC", "No date"]
  expect not tab.has_text(css(".comparison"), "%")
  expect tab.texts(css(".basis"))
    == ["Timber 2 has no date. Its sample E is off the curve. Correct that one, or unlink it."]
}

test "each undated choice has its own reason" {
  tab = open_tab("/")
  tab.click("Link all by tree rings")
  tab.click("Link by rings")
  enter(tab, "Age, years BP", "9000")
  tab.click("Select sample C")
  enter(tab, "Rings from outside", "900")
  compare(tab, a, "Timber 1")
  [first, second] = tab.texts(css(".basis")) else panic("there aren't two reasons")
  expect first.starts_with("{a} has no date. No year of this curve comes near")
  expect second.starts_with("Timber 1 has no date. The linked samples are more rings apart")
}

test "rings that outspan the curve get the same reason in both copies, and no numbers" {
  why = "The linked samples are more rings apart than this curve has years. Check the ring counts, or use a longer curve."
  tab = open_tab("/")
  tab.click("Count the rings")
  tab.click("Select sample C")
  enter(tab, "Rings from outside", "900")
  compare(tab, "Timber 1", "Sample C: Beam, heartwood")
  rows = copy_sheet(tab)
  expect rows.map(row => row.sample) == ["A", "B", "C", ""] and rows[3].name == "Outermost ring"
  for row in rows {
    expect [row.from, row.to, row.probability, row.cautions, row.timber]
      == ["", "", "", why, "Timber 1"]
  }

  expect copy_comparison_lines(tab)[4..] == [
    "Probability asked for: 95.4%",
    "Timber 1 has no date. {why}",
    "Sample C: Beam, heartwood has no date. {why}",
    "This compares when the samples grew. A burial may be later.",
  ]
}

test "a comparison names a timber's sample that is off the curve, and the spreadsheet doesn't" {
  tab = open_tab("/")
  tab.click("Count the rings")
  enter(tab, "Age, years BP", "9000")
  compare(tab, "Timber 1", b)
  own = "No year of this curve comes near 9000 ± 15 BP. Check the measurement, or use a curve that reaches it."
  partner = "A sample that is linked to this one is off the curve. Correct that one, or unlink it."
  expect copy_sheet(tab).map(row => row.cautions) == [own, partner, partner, partner]
  expect tab.texts(css(".basis")) == [
    "Timber 1 has no date. Its sample A is off the curve. Correct that one, or unlink it.",
    "{b} has no date. {partner}",
  ]
}

test "a removed sample leaves its menu, and only Undo brings it back" {
  tab = open_tab("/")
  link_two_timbers(tab)
  compare(tab, a, "Sample F")
  before = (order(tab), gaps(tab))
  tab.click("Remove this sample")
  expect choices(tab) == ("sample-a", "") and order(tab).is_empty()
  tab.click("Add a sample")
  expect tab.is_visible("Select sample F") and choices(tab) == ("sample-a", "")
  for _ in 0..2 { tab.click("Undo") }
  expect (order(tab), gaps(tab)) == before and before.0.size == 3
  tab.click("Undo")
  expect choices(tab) == ("sample-a", "")
}

test "equal dates tie by the menus' order, and a very long date has an order but no gap" {
  set_time_limit(120s)
  tab = open_tab("/")
  paste_curve(tab, "0,0,0\n20000,20000,0")
  measure(tab, "A", 2000, 12)
  measure(tab, "B", 2000, 12)
  compare(tab, a, b)
  expect order(tab) == ["48.8%", "2.4%", "48.8%"]
  expect gaps(tab) == ["from 33 years younger to 34 years older (95.5%)"]
  compare(tab, b, a)
  expect gaps(tab) == ["from 34 years younger to 33 years older (95.5%)"]

  measure(tab, "A", 10_000, 500)
  measure(tab, "B", 9500, 100)
  compare(tab, a, b)
  expect order(tab) == ["83.6%", "<0.1%", "16.3%"] and gaps(tab).is_empty()
  expect tab.texts(css(".basis")) == [
    "The two dates are treated as independent.",
    "The possible years of {a} stretch over more than 5,000 years, which is too long to work out the gap.",
  ]
}

test "the comparison follows a drag, and goes back when that is canceled" {
  tab = open_tab("/")
  tab.resize(1280, 1400)
  compare(tab, a, b)
  before = order(tab)
  hold(tab, "Center of the measurement")
  point_at_age(tab, 2600)
  expect order(tab) == [">99.9%", "<0.1%", "<0.1%"]
  tab.press("escape")
  expect order(tab) == before
}

test "the keyboard works the menus" {
  tab = open_tab("/")
  tab.press_in("First", "down")
  tab.press("tab")
  for _ in 0..2 { tab.press("down") }
  expect order(tab) == ["59.1%", "0.1%", "40.9%"]
  tab.press("home")
  expect choices(tab) == ("sample-a", "")
}

// The least and the greatest gap under each match, measured in pixels from the ticks at 0 and +100.
fn gaps_under(tab: BrowserTab, selector: Str) -> List<(Int, Int)> {
  [zero, hundred] = ["0", "+100"].map(text => {
    tick = tab.bounding_box(css(".gap-axis span", text: text))
    tick.x + tick.width / 2.0
  }) else panic("a tick is missing")

  year = (zero - hundred) / 100.0
  tab.bounding_boxes(css(selector)).map(
    box => (
      ((zero - box.x - box.width) / year + 0.5).round().to_int_clamped(),
      ((zero - box.x) / year - 0.5).round().to_int_clamped(),
    )
  )
}

test "the chart draws the gaps that the words give, with older to the left" {
  tab = open_tab("/")
  compare(tab, a, b)
  due = [(233, 249), (152, 214), (3, 135), (-72, -7), (-158, -88)]
  expect gaps_under(tab, ".gap-hills .chosen") == due
    and gaps_under(tab, ".gap-hills .column") == due
  expect tab.texts(css(".gap-hills .column b")) == ["1.7%", "11.6%", "42.8%", "17.1%", "22.3%"]
  expect tab.bounding_boxes(css(".gap-hills .chosen")).map(it => it.height.round()).max()
    == tab.bounding_box(css(".gap-hills .ground")).height.round()
  compare(tab, b, a)
  expect gaps_under(tab, ".gap-hills .chosen") == due.reversed().map(((from, to)) => (-to, -from))
}

test "the copy has the curve, the probability, the numbers and whose cautions they are" {
  tab = open_tab("/")
  expect tab.is_disabled("Copy the comparison")
  link_two_timbers(tab)
  compare(tab, "Timber 1", "Timber 2")
  tab.click("Select sample E")
  enter(tab, "Age, years BP", "2450")
  expect copy_comparison_lines(tab) == [
    "Which came first?",
    "First: Timber 1 (outermost ring)",
    "Second: Timber 2 (outermost ring)",
    "Curve: Practice curve (invented)",
    "Probability asked for: 95.4%",
    "The first is older: >99.9%",
    "The same year: <0.1%",
    "The first is younger: <0.1%",
    "Gap: 38–66 years older (95.9%)",
    "The two dates are treated as independent.",
    "Timber 2 — The linked samples disagree: no year fits them all well. Check the measurements and ring counts before you trust these years.",
    "This compares when the samples grew. A burial may be later.",
  ]
  expect tab.is_visible("Copied the comparison.")
}

test "the copy of a comparison with no numbers says why, and has the other choice's cautions" {
  tab = open_tab("/")
  paste_curve(tab, "2000,2000\n2250,2225")
  tab.click("68.3%")
  tab.click("Link by rings")
  compare(tab, a, b)
  expect copy_comparison_lines(tab)[1..7] == [
    "First: {a} (linked in Timber 1)",
    "Second: {b} (not linked)",
    "Curve: Your curve",
    "Probability asked for: 68.3%",
    "{a} has no date. No year of this curve comes near 2290 ± 15 BP. Check the measurement, or use a curve that reaches it.",
    "{b} — The curve ends while its years are still likely, so the true date may lie beyond it.",
  ]
}

test "the longest dates that have a gap can be compared and nudged" {
  set_time_limit(120s)
  tab = open_tab("/")
  paste_curve(tab, "0,0,0\n20000,20000,0")

  // Weight runs out at 6.54 standard deviations, so each of these has 4,987 years.
  measure(tab, "A", 10_000, 381)
  measure(tab, "B", 10_000, 381)
  compare(tab, a, b)
  tab.press_in("Center of the measurement", "shift+up")

  // The errors combine to 538.8, and 95.4% lies within 1.995 of those.
  expect gaps(tab) == ["from 1085 years younger to 1065 years older (95.4%)"]
}
