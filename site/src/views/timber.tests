import test_tabs { BrowserTab, css, open_tab }
import ../screen { ranges, table_column, years_under }
import ../steps {
  compare, copy_comparison_lines, copy_sheet, enter, hold, link_at_ring, link_two_timbers, measure,
}

with test_tabs

test "the timber shows the years between linked samples, and dates its outermost ring" {
  tab = open_tab("/")
  expect tab.count(css(".timber")) == 0
  tab.click("Link all by tree rings")
  expect tab.texts(css(".spacing")) == ["40 years", "65 years"]
  expect tab.texts(css(".felling b")) == ["444–424 BC"]
}

test "dragging a pin past another changes that sample's ring, and the dates keep the new spacing" {
  tab = open_tab("/")
  tab.click("Link all by tree rings")
  hold(tab, "Ring of sample C")

  // The timber shows 150 rings, so this is ring 30.
  tab.point_at(css(".timber"), 0.8 * tab.bounding_box(css(".timber")).width, 30.0)
  tab.pointer_up()
  expect tab.value("Rings from outside") == "30"
  expect tab.texts(css(".spacing")) == ["25 years", "15 years"]
  expect years_under(tab, ".lane.sample-c .chosen")
    == years_under(tab, ".lane.sample-a .chosen").map(((from, to)) => (from + 25, to + 25))
}

test "the arrow keys move a pin the way that they point, as far as the outermost ring" {
  tab = open_tab("/")
  tab.click("Link all by tree rings")
  tab.press_in("Ring of sample B", "left")
  tab.press_in("Ring of sample A", "shift+right")
  expect tab.texts(css(".spacing")) == ["46 years", "64 years"]
}

test "a touch that the browser cancels puts the pin back" {
  tab = open_tab("/")
  tab.click("Link all by tree rings")
  pin = tab.bounding_box("Ring of sample C")
  tab.finger_down("Ring of sample C", pin.width / 2.0, pin.height / 2.0)
  tab.finger_move(css(".timber"), 0.8 * tab.bounding_box(css(".timber")).width, 30.0)
  expect tab.texts(css(".spacing")) == ["25 years", "15 years"]
  tab.cancel_touch()
  expect tab.texts(css(".spacing")) == ["40 years", "65 years"]
}

test "an outermost ring that passes AD 1950 warns itself and its own samples, and moves no year" {
  mark = " (the outermost ring has years later than AD 1950: check the ring counts)"
  caution = "The outermost ring has years later than AD 1950. Check the ring counts."
  tab = open_tab("/")
  tab.click("Link by rings")
  enter(tab, "Rings from outside", "2289")
  expect tab.texts(css(".felling b")) == ["AD 1757–1785, AD 1836–1862, AD 1917–1950"]
  expect not tab.has_text(css("main"), "later than AD 1950")
  tab.click("Copy for a spreadsheet")
  expect not (tab.copied() else "").contains("later than AD 1950")

  enter(tab, "Rings from outside", "2290")
  expect tab.texts(css(".felling b")) == ["AD 1758–1786, AD 1837–1863, AD 1918–1951{mark}"]
  expect ranges(tab) == ["533–505 BC", "454–428 BC", "373–340 BC"]
  expect tab.texts(css(".answer .alert")) == [caution]
  expect table_column(tab, "Linked")
    == ["533–505 BC, 454–428 BC, 373–340 BC{mark}", "Not linked", "Not linked"]
  expect table_column(tab, "Alone").all(it => not it.contains("1950"))
  warned = copy_sheet(tab).filter(row => row.cautions == caution)
  expect warned.map(row => row.sample) == ["A", "A", "A", "", "", ""]
  expect warned[3..].map(row => "{row.name} {row.from} to {row.to}") == [
    "Outermost ring AD 1758 to AD 1786",
    "Outermost ring AD 1837 to AD 1863",
    "Outermost ring AD 1918 to AD 1951",
  ]
  tab.click("Select sample {each("B", "C")}")
  expect tab.count(css(".answer .alert")) == 0
}

const cut_off = " (cut off by the curve's end)"

test "a timber is marked as cut off for as long as it has a sample that is cut off alone" {
  caution = "A linked sample may lie beyond the curve's end, and those years weren't tried."
  tab = open_tab("/")
  tab.click("Link by rings")
  measure(tab, "B", 2750, 30)
  link_at_ring(tab, 425)
  expect tab.texts(css(".felling b")) == ["449–423 BC{cut_off}"]
  expect table_column(tab, "Linked") == ["454–428 BC{cut_off}", "874–848 BC{cut_off}", "Not linked"]
  expect table_column(tab, "Alone").map(it => it.ends_with(cut_off)) == [false, true, false]
  warned = copy_sheet(tab).filter(row => row.cautions != "")
  expect warned.map(row => [row.sample, row.from, row.to, row.probability, row.cautions]) == [
    ["A", "454 BC", "428 BC", "95.7%", caution],
    ["B", "874 BC", "848 BC", "95.7%", caution],
    ["", "449 BC", "423 BC", "95.7%", caution],
  ]
  compare(tab, "Timber 1", "Sample C: Beam, heartwood")
  expect tab.texts(css(".comparison .alert")) == ["Timber 1 — {caution}"]
  for letter in ["A", "B"] {
    tab.click("Select sample {letter}")
    expect tab.texts(css(".answer .alert")) == [caution]
  }

  tab.type("Timber", "Timber 2")
  expect table_column(tab, "Linked")[0] == "533–505 BC, 454–428 BC, 373–340 BC"
  expect tab.texts(css(".felling b")).map(it => it.ends_with(cut_off)) == [false, true]
}

test "a sample that is cut off at the curve's young end marks its timber too" {
  tab = open_tab("/")
  measure(tab, "A", 2130, 20)
  tab.click("Link by rings")
  measure(tab, "B", 2330, 20)
  link_at_ring(tab, 150)
  expect tab.texts(css(".felling b")) == ["286–280 BC, 264–200 BC{cut_off}"]
  expect tab.texts(css(".ranges .share")) == ["2.3%", "93.2%"]
  expect table_column(tab, "Linked").map(it => it.ends_with(cut_off)) == [true, true, false]
}

// Each row of the copy that has a caution, and then each such line of the copied comparison.
fn copied_cautions(tab: BrowserTab) -> List<Text> {
  warned = copy_sheet(tab).filter(row => row.cautions != "")
  warned.map(row => "{row.sample}|{row.from}|{row.to}|{row.cautions}")
    + copy_comparison_lines(tab).filter(line => line.contains(" — "))
}

test "a cut-off timber has one caution with a single sample and another with two, everywhere" {
  tab = open_tab("/")
  tab.click("Link by rings")
  measure(tab, "A", 2130, 20)
  compare(tab, "Timber 1", "Sample C: Beam, heartwood")
  single = "The curve ends while its years are still likely, so the true date may lie beyond it."
  expect ranges(tab) == ["307–288 BC", "266–201 BC"]
  expect tab.texts(css(".ranges .share")) == ["10.0%", "85.5%"]
  expect tab.texts(css(".felling b")) == ["302–283 BC, 261–196 BC{cut_off}"]
  expect tab.texts(css(".answer .alert")) == [single]
  expect copied_cautions(tab) == [
    "A|307 BC|288 BC|{single}",
    "A|266 BC|201 BC|{single}",
    "|302 BC|283 BC|{single}",
    "|261 BC|196 BC|{single}",
    "Timber 1 — {single}",
  ]

  tab.click("Select sample B")
  tab.click("Link by rings")
  tab.click("Select sample A")
  several = "A linked sample may lie beyond the curve's end, and those years weren't tried."
  expect ranges(tab) == ["305–268 BC", "256–213 BC"]
  expect tab.texts(css(".ranges .share")) == ["33.7%", "61.8%"]
  expect tab.texts(css(".felling b")) == ["300–263 BC, 251–208 BC{cut_off}"]
  expect copied_cautions(tab) == [
    "A|305 BC|268 BC|{several}",
    "A|256 BC|213 BC|{several}",
    "B|345 BC|308 BC|{several}",
    "B|296 BC|253 BC|{several}",
    "|300 BC|263 BC|{several}",
    "|251 BC|208 BC|{several}",
    "Timber 1 — {several}",
  ]
}

test "a timber near the curve's end has no mark if none of its samples has" {
  tab = open_tab("/")
  tab.click("Link by rings")
  measure(tab, "B", 2650, 15)
  link_at_ring(tab, 380)
  expect tab.texts(css(".felling b")) == ["446–427 BC"]
  expect tab.texts(css(".ranges .share")) == ["96.2%"] and tab.count(css(".alert")) == 0
}

test "two timbers each have their own slice, lane, comb and outermost ring" {
  tab = open_tab("/")
  link_two_timbers(tab)
  expect tab.texts(css(".slice h2")) == ["Timber 1", "Timber 2"]
  expect tab.texts(css(".felling b")) == ["444–424 BC", "429–402 BC"]
  expect tab.texts(css(".spacing")) == ["40 years", "65 years", "30 years", "40 years"]
  expect tab.texts(css(".outermost b")) == ["Timber 1", "Timber 2"]
  expect years_under(tab, ".outermost .chosen") == [(444, 424), (429, 402)]
  expect tab.texts(css(".tooth")) == ["D", "E", "F"] and tab.texts(css(".share")) == ["95.9%"]
  tab.click("Select sample A")
  expect tab.texts(css(".tooth")) == ["A", "B", "C"] and tab.texts(css(".share")) == ["96.2%"]
}

test "a pin is dragged by its own timber's scale, and moves no other timber" {
  tab = open_tab("/")
  link_two_timbers(tab)
  (first, second) = (css("[aria-label='Timber 1'] .pin"), css("[aria-label='Timber 2'] .timber"))
  tab.hover("Ring of sample F")
  others = tab.bounding_boxes(first).map(it => it.x)
  tab.pointer_down()

  // Timber 2 shows 100 rings, and Timber 1 shows 150.
  tab.point_at(second, 0.5 * tab.bounding_box(second).width, 30.0)
  expect tab.bounding_boxes(first).map(it => it.x) == others
  tab.pointer_up()
  expect tab.value("Rings from outside") == "50"
  expect tab.texts(css(".felling b"))[0] == "444–424 BC"
}

test "a timber that passes AD 1950 warns no other, and a sample alone in one isn't narrowed" {
  tab = open_tab("/")
  tab.click("Link by rings")
  enter(tab, "Rings from outside", "2290")
  tab.click("Select sample B")
  tab.type("Timber", "Timber 2")
  tab.click("Link by rings")
  expect tab.texts(css(".felling b")).map(it => it.contains("later than AD 1950")) == [true, false]
  for (letter, is_late) in [("A", true), ("B", false)] {
    tab.click("Select sample {letter}")
    expect tab.has_text(css(".answer"), "later than AD 1950") == is_late
    expect tab.has_text(css(".reason"), "in 3 stretches") and tab.count(css(".tooth")) == 0
  }
}

test "a timber keeps its name while it's empty, and the name is work" {
  tab = open_tab("/")
  tab.click("Link all by tree rings")
  name = each("North mound", "я".repeat(60))
  enter(tab, "Name of Timber 1", name)
  tab.click("Unlink all")
  expect tab.count(css(".slice")) == 0
  tab.click("Three answers")
  tab.click("Cancel")
  tab.click("Link all by tree rings")
  expect tab.texts(css(".slice h2")) == ["Timber 1: {name}"]
  expect tab.texts(css(".outermost b")) == ["Timber 1: {name}"]
  tab.click("Count the rings")
  tab.click("Replace")
  expect tab.texts(css(".slice h2")) == ["Timber 1"] and tab.value("Name of Timber 1") == ""
}
