import test_tabs { BrowserTab, css, open_tab, role }
import ../screen { gaps, ranges, table_column }
import ../steps { compare, copy_sheet, enter, link_two_timbers, measure, paste_curve }

with test_tabs

test "the table sets each sample's own ranges beside its linked ones" {
  tab = open_tab("/")
  expect table_column(tab, "Linked") == ["Not linked", "Not linked", "Not linked"]
  tab.click("Link all by tree rings")
  expect table_column(tab, "Alone") == [
    "533–505 BC, 454–428 BC, 373–340 BC",
    "512–448 BC, 345–307 BC, 289–263 BC",
    "559–525 BC, 431–367 BC",
  ]
  expect table_column(tab, "Linked") == ["449–429 BC", "489–469 BC", "554–534 BC"]
}

test "a doubtful date is marked wherever it's listed" {
  tab = open_tab("/")
  tab.click("Link all by tree rings")
  enter(tab, "Age, years BP", "2750")
  expect table_column(tab, "Alone")[0].ends_with("(cut off by the curve's end)")
  marks = "(poor fit) (cut off by the curve's end)"
  expect table_column(tab, "Linked").all(text => text.ends_with(marks))
  expect tab.has_text(css(".felling"), marks)
}

test "the copy has a row for each range, and says that the curve is invented" {
  tab = open_tab("/")
  enter(tab, "Name", " Kurgan 4 ")
  tab.click("Select sample C")
  enter(tab, "Age, years BP", "9000")
  tab.click("Copy for a spreadsheet")
  lines = (tab.copied() else "").lines()
  expect lines.size == 8
  expect lines[1]
    == "A\tKurgan 4\t2290\t15\t\tPractice curve (invented)\t95.4%\t533 BC\t505 BC\t26.8%\t\t\t"
  expect lines[7].contains("No year of this curve comes near 9000 ± 20 BP")
}

test "the copy of a linked sample has its ring and its linked dates" {
  tab = open_tab("/")
  tab.click("Link all by tree rings")
  expect copy_sheet(tab)[1].whole()
    == "B|Beam, middle wood|2220|20|45|Practice curve (invented)|95.4%|489 BC|469 BC|96.2%||Timber 1|"
}

test "the copy ends with the outermost ring, if anything is linked" {
  tab = open_tab("/")
  tab.click("Link all by tree rings")
  rows = copy_sheet(tab)
  expect rows.map(row => row.sample) == ["A", "B", "C", ""]
  expect rows[3].whole()
    == "|Outermost ring|||0|Practice curve (invented)|95.4%|444 BC|424 BC|96.2%||Timber 1|"
  tab.click("Unlink all")
  tab.click("Copy for a spreadsheet")
  expect not (tab.copied() else "").contains("Outermost ring")
}

test "if the eighth sample disagrees, the whole timber is warned, on the page and in the copy" {
  tab = open_tab("/")
  paste_curve(tab, "3000,3000\n2000,2000")
  tab.click("cal BP")
  tab.click("Remove this sample")
  tab.click("Remove this sample")

  // Sample C is 2355 ± 20 at ring 110, and each new one is 20 rings further in.
  for added in 1..=7 {
    tab.click("Add a sample")
    enter(tab, "Age, years BP", "{2355 + 20 * added}")
  }

  // The errors combine to 7.07, and ±14.5 holds 96.0%.
  tab.click("Link all by tree rings")
  expect tab.texts(css(".felling b")) == ["2259–2231 cal BP"]
  expect tab.count(css(".answer .alert")) == 0

  // Missing by 88 moves the date by 11, and makes chi-squared 16.9.
  enter(tab, "Age, years BP", "2583")
  expect tab.texts(css(".felling b")) == ["2270–2242 cal BP (poor fit)"]
  expect tab.has_text(css(".answer .alert"), "The linked samples disagree")
  rows = copy_sheet(tab)
  expect rows.map(row => row.from)
    == List.filled_by(8, i => "{2380 + 20 * i} cal BP") + ["2270 cal BP"]
  expect rows.all(
    row => row.curve == "Your curve" and row.cautions.starts_with("The linked samples disagree")
  )
}

test "the table and the copy follow the probability and the way of counting years" {
  tab = open_tab("/")
  tab.click("68.3%")
  tab.click("cal BP")
  expect table_column(tab, "Alone")[0] == "2472–2463 cal BP, 2395–2382 cal BP, 2315–2296 cal BP"
  first = copy_sheet(tab)[0]
  expect [first.level, first.from, first.to] == ["68.3%", "2472 cal BP", "2463 cal BP"]
}

test "a negative cal BP year is copied with an apostrophe, so that it isn't run as a formula" {
  tab = open_tab("/")
  tab.click("Count the rings")
  for (letter, ring) in [("A", 2500), ("B", 2540), ("C", 2605)] {
    tab.click("Select sample {letter}")
    enter(tab, "Rings from outside", "{ring}")
  }

  tab.click("cal BP")
  [first, _, _, outermost] = copy_sheet(tab) else panic("there aren't four rows")
  expect [first.from, first.to] == ["2398 cal BP", "2378 cal BP"]
  expect [outermost.from, outermost.to] == ["-102 cal BP", "-122 cal BP"]

  // Reading a row takes off the apostrophe, as a spreadsheet does.
  expect ["'-102 cal BP", "'-122 cal BP"].all(cell => (tab.copied() else "").contains(cell))
  for row in [first, outermost] {
    expect row.probability == "96.2%"
    expect row.cautions == "The outermost ring has years later than AD 1950. Check the ring counts."
  }
}

test "the table stays sorted by measurement through an edit, and the copy keeps the tabs' order" {
  tab = open_tab("/")
  tab.click(role(:button, "Measurement"))
  expect tab.texts(css(".results .letter")) == ["B", "A", "C"]
  expect copy_sheet(tab).map(row => row.sample) == ["A", "A", "A", "B", "B", "B", "C", "C"]
  enter(tab, "Age, years BP", "2600")
  expect tab.texts(css(".results .letter")) == ["B", "C", "A"]
  expect table_column(tab, "Alone")[2] == "813–791 BC"
}

test "twelve linked samples are judged by the limit for twelve" {
  set_time_limit(120s)
  tab = open_tab("/")
  paste_curve(tab, "0,0,0\n20000,20000,0")
  for letter in ["A", "B", "C"] {
    tab.click("Select sample {letter}")
    tab.type("Timber", "Timber 4")
  }

  for _ in 0..9 { tab.click("Add a sample") }
  expect tab.is_disabled("Add a sample")

  // Chi-squared is 17.28 or 20.28, and the limit is 19.68.
  (miss, mark) = each((12, ""), (13, " (poor fit)"))
  for i, letter in tab.texts(role(:tab)) {
    measure(tab, letter, if i < 6 { 2000 + miss } else { 2000 - miss }, 10)
    enter(tab, "Rings from outside", "0")
  }

  tab.click("Link all by tree rings")
  expect tab.texts(css(".slice h2")) == ["Timber 4"]
  expect tab.texts(css(".felling b")) == ["57–46 BC{mark}"]
  expect tab.texts(css(".ranges .share")) == ["96.0%"]
  expect tab.texts(css(".answer .alert")).map(it => it.first_bytes(27))
    == if miss == 13 { ["The linked samples disagree"] } else { [] }
}

test "the table and the copy say which timber each sample is in, by a name that outlasts a reload" {
  tab = open_tab("/")
  link_two_timbers(tab)
  enter(tab, "Name of Timber 2", " North mound ")
  tab.click("Link by rings")
  tab.reload()
  north = "Timber 2: North mound"
  expect table_column(tab, "Timber") == ["Timber 1", "Timber 1", "Timber 1", north, north, "None"]
  tab.click("Link by rings")
  expect copy_sheet(tab)[6..].map(row => row.whole()) == [
    "|Outermost ring|||0|Practice curve (invented)|95.4%|444 BC|424 BC|96.2%||Timber 1|",
    "|Outermost ring|||0|Practice curve (invented)|95.4%|429 BC|402 BC|95.9%||{north}|",
  ]
}

test "no range is split between two lines, on a desktop or a phone" {
  tab = open_tab("/")
  tab.resize(each(1280, 390), 900)
  tab.click(each("Exact", "10"))
  expect_whole_ranges(tab, 8)
  tab.click("cal BP")
  tab.click("Link all by tree rings")
  expect_whole_ranges(tab, 11)
}

fn expect_whole_ranges(tab: BrowserTab, count: Int) {
  // One line is under 20 pixels high.
  heights = tab.bounding_boxes(css(".results .range")).map(box => box.height)
  expect heights.size == count and heights.all(height => height < 25.0)
  expect not tab.overflows_horizontally(css("html"))
}

fn chosen_rounding(tab: BrowserTab) -> List<Text> {
  tab.texts(css(".results button[aria-pressed=true]"))
}

fn says_left_exact(tab: BrowserTab) -> Bool {
  tab.has_text(css(".results"), "Some years were left exact")
}

const example_in_tens: List<Text> = [
  "540–500 BC, 460–420 BC, 380–340 BC",
  "520–440 BC, 350–300 BC, 290–260 BC",
  "560–520 BC, 440–360 BC",
]

test "the table is rounded to 10 years and says so, until Exact is chosen again" {
  tab = open_tab("/")
  before = tab.screen()
  expect chosen_rounding(tab) == ["Exact"] and tab.count(css(".rounding-note")) == 0
  tab.click("10")
  expect table_column(tab, "Alone") == example_in_tens and ranges(tab)[0] == "533–505 BC"
  expect tab.texts(css(".rounding-note"))
    == ["Rounded outward to 10 years. The probabilities are still those of the exact ranges."]
  tab.click("Exact")
  expect tab.screen() == before
}

test "linked dates are rounded to 5 years, and nothing outside the table changes" {
  tab = open_tab("/")
  tab.click("Count the rings")
  compare(tab, "Timber 1", "Sample B: Beam, middle wood")
  before = tab.screen().cut_text("All the dates").0
  tab.click("5")
  expect table_column(tab, "Linked") == ["450–425 BC", "490–465 BC", "555–530 BC"]
  expect table_column(tab, "Alone")[0] == "535–505 BC, 455–425 BC, 375–340 BC"
    and not says_left_exact(tab)
  expect tab.texts(css(".felling b")) == ["444–424 BC"]
  expect tab.screen().cut_text("All the dates").0 == before
}

test "linked dates stay exact if rounding would change their ring spacing" {
  // A and C are 105 rings apart, which no two multiples of 10 are.
  tab = open_tab("/")
  tab.click("Count the rings")
  tab.click("10")
  expect table_column(tab, "Linked") == ["449–429 BC", "489–469 BC", "554–534 BC"]
  expect table_column(tab, "Alone") == example_in_tens and says_left_exact(tab)
}

test "rounding doesn't join two ranges across an excluded year" {
  tab = open_tab("/")
  enter(tab, "Uncertainty, ± 1σ", "60")
  tab.click("10")
  expect table_column(tab, "Alone")[0] == "570–297 BC, 295–250 BC" and says_left_exact(tab)
}

test "cal BP is rounded in its own numbers" {
  tab = open_tab("/")
  tab.click("10")
  tab.click("cal BP")
  expect table_column(tab, "Alone")[0] == "2490–2450 cal BP, 2410–2370 cal BP, 2330–2280 cal BP"
  expect table_column(tab, "Alone")[2] == "2510–2470 cal BP, 2380–2310 cal BP"
}

test "rounding gives no year zero" {
  tab = open_tab("/")
  paste_curve(tab, "0,0,0\n20000,20000,0")
  for (letter, age) in [("A", 1926), ("B", 1972), ("C", 1950)] { measure(tab, letter, age, 10) }

  expect table_column(tab, "Alone") == ["AD 4–43", "43–4 BC", "21 BC–AD 19"]
  tab.click("10")
  expect table_column(tab, "Alone") == ["AD 1–50", "50–1 BC", "30 BC–AD 20"]
    and not says_left_exact(tab)
}

test "an end at the curve's end is left exact, and keeps its mark" {
  tab = open_tab("/")
  enter(tab, "Age, years BP", "2760")
  expect table_column(tab, "Alone")[0] == "901–857 BC (cut off by the curve's end)"
    and not says_left_exact(tab)
  tab.click("10")
  expect table_column(tab, "Alone")[0] == "901–850 BC (cut off by the curve's end)"
    and says_left_exact(tab)
  enter(tab, "Age, years BP", "5000")
  expect table_column(tab, "Alone")[..2] == ["No date", example_in_tens[1]]
    and not says_left_exact(tab)
}

test "a single year widens to a step, unless it's round" {
  tab = open_tab("/")
  tab.type("Probability to cover", "1")
  expect table_column(tab, "Alone") == ["437 BC", "482 BC", "545 BC"]
  tab.click("5")
  expect table_column(tab, "Alone") == ["440–435 BC", "485–480 BC", "545 BC"]
}

test "rounding isn't work, isn't undone or saved, and outlasts a Try button" {
  tab = open_tab("/")
  tab.click("10")
  expect tab.is_disabled("Undo")
  tab.click("Which came first?")
  expect tab.count(css("dialog")) == 0 and table_column(tab, "Alone") == example_in_tens
  expect gaps(tab)[0] == "88–158 years younger (22.3%)"
  tab.click("Undo")
  expect chosen_rounding(tab) == ["10"] and table_column(tab, "Alone") == example_in_tens
  tab.reload()
  expect chosen_rounding(tab) == ["Exact"]
    and table_column(tab, "Alone")[2] == "559–525 BC, 431–367 BC"
}

test "the keyboard chooses the rounding" {
  tab = open_tab("/")
  expect tab.is_visible(role(:group, "Round years"))
  tab.press_in("Exact", "tab")
  tab.press("enter")
  expect chosen_rounding(tab) == ["5"]
  tab.press("tab")
  tab.press("space")
  expect table_column(tab, "Alone") == example_in_tens
}

fn copied_years(tab: BrowserTab) -> List<Text> {
  copy_sheet(tab).map(row => "{row.from}|{row.to}|{row.probability}|{row.rounding}")
}

test "the copy is rounded as the table is, with the exact ranges' probabilities" {
  tab = open_tab("/")
  before = copied_years(tab)
  tab.click("10")
  expect copied_years(tab)[0] == "540 BC|500 BC|26.8%|Outward to 10 years"
  tab.click("Exact")
  expect copied_years(tab) == before and before[0] == "533 BC|505 BC|26.8%|"
  tab.type("Probability to cover", "1")
  tab.click("5")
  expect copied_years(tab)[0] == "440 BC|435 BC|1.8%|Outward to 5 years"
}

test "the copy's outermost ring is rounded just when its samples are" {
  tab = open_tab("/")
  tab.click("Count the rings")
  tab.click("5")
  expect copied_years(tab)
    == ["450 BC|425 BC", "490 BC|465 BC", "555 BC|530 BC", "445 BC|420 BC"].map(
      years => "{years}|96.2%|Outward to 5 years"
    )
  tab.click("10")
  expect copied_years(tab)
    == ["449 BC|429 BC", "489 BC|469 BC", "554 BC|534 BC", "444 BC|424 BC"].map(
      years => "{years}|96.2%|Outward to 10 years, but some years were left exact"
    )
}

test "the copy says which rows have a year that was left exact" {
  tab = open_tab("/")
  tab.click("10")
  enter(tab, "Age, years BP", "2760")
  rows = copied_years(tab)
  expect rows[0].starts_with("901 BC|850 BC|")
  expect rows[0].ends_with("|Outward to 10 years, but some years were left exact")
  expect rows[1].starts_with("520 BC|440 BC|") and rows[1..].all(it => it.ends_with("10 years"))
  enter(tab, "Age, years BP", "5000")
  expect copied_years(tab) == ["|||Outward to 10 years"] + rows[1..]
}
