import test_tabs { css, open_tab, role }
import ../screen { measurement, ranges, years_under }
import ../steps { enter }

with test_tabs

test "linking narrows each sample to one range, spaced as its rings are" {
  tab = open_tab("/")
  expect tab.texts(css(".extent")) == ["90 years", "131 years", "100 years"]
  tab.click("Link all by tree rings")
  expect ranges(tab) == ["449–429 BC"]
  expect tab.has_text(css(".reason"), "90 years in 3 separate ranges. Linking narrows that to 21,")
  expect years_under(tab, ".lane .chosen") == [(449, 429), (489, 469), (554, 534), (444, 424)]
  expect years_under(tab, ".alone").all(((from, to)) => from > 510 and to < 370)
  tab.click("Select sample C")
  expect ranges(tab) == ["554–534 BC"]
  tab.click("Unlink all")
  expect ranges(tab) == ["559–525 BC", "431–367 BC"]
}

test "a sample that is unlinked goes back to its own dates" {
  tab = open_tab("/")
  tab.click("Link all by tree rings")
  tab.click("Link by rings")
  expect ranges(tab) == ["533–505 BC", "454–428 BC", "373–340 BC"]
}

test "links that can't be right are explained" {
  tab = open_tab("/")
  tab.click("Link all by tree rings")
  enter(tab, "Age, years BP", "2600")
  expect tab.has_text(css(".answer"), "The linked samples disagree")
  enter(tab, "Rings from outside", "900")
  expect tab.has_text(css(".reason"), "more rings apart than this curve has years")
  enter(tab, "Age, years BP", "9000")
  tab.click("Select sample B")
  expect tab.has_text(css(".reason"), "linked to this one is off the curve")
}

test "there are from one to twelve samples, and each keeps its letter" {
  tab = open_tab("/")
  tab.click("Remove this sample")
  expect measurement(tab) == "2220 ± 20 BP"
  for _ in 0..10 { tab.click("Add a sample") }
  expect tab.texts(role(:tab)) == ["B", "C", "A", "D", "E", "F", "G", "H", "I", "J", "K", "L"]
  expect tab.is_disabled("Add a sample")
  for _ in 0..11 { tab.click("Remove this sample") }
  expect tab.texts(role(:tab)) == ["B"] and tab.is_disabled("Remove this sample")
}

test "a lane says when the zoom hides some of its years" {
  tab = open_tab("/")
  tab.click("Select sample C")
  tab.click("This sample")
  expect tab.texts(css(".extent")) == ["90 years", "131 years, not all in view", "100 years"]
}

test "two linked samples are partners, and the third isn't" {
  tab = open_tab("/")
  tab.click("Link all by tree rings")
  tab.click("Link by rings")
  expect tab.has_text(css(".reason"), "in 3 stretches") and tab.count(css(".tooth")) == 0
  tab.click("Select sample B")
  expect tab.has_text(css(".reason"), "Linking narrows") and tab.texts(css(".tooth")) == ["B", "C"]
}

test "a short range from samples that disagree is called a compromise, and not a narrower date" {
  tab = open_tab("/")
  tab.click("Link all by tree rings")
  enter(tab, "Age, years BP", "2420")
  expect ranges(tab) == ["426–411 BC"]
  expect tab.has_text(css(".answer .alert"), "The linked samples disagree")
  expect not tab.has_text(css("main"), "narrow")
  expect tab.has_text(css(".reason"), "this short range is a compromise, and isn't a better date")
  enter(tab, "Age, years BP", "2290")
  expect tab.has_text(css("main"), "narrow") and not tab.has_text(css("main"), "compromise")
}

test "a steep curve is said to tighten a date, whose 70 years aren't called few" {
  tab = open_tab("/")
  enter(tab, "Age, years BP", "2600")
  enter(tab, "Uncertainty, ± 1σ", "40")
  expect ranges(tab) == ["835–766 BC"]
  expect not tab.has_text(css("main"), "few")
  expect tab.has_text(css(".reason"), "a steep curve tightens the date")
}
