import test_tabs { css, open_tab }
import ../reading { enter }

with test_tabs

test "the table sets each sample's own ranges beside its linked ones" {
  tab = open_tab("/")
  expect tab.texts(css(".results td:nth-child(4)")) == ["Not linked", "Not linked", "Not linked"]
  tab.click("Link all by tree rings")
  expect tab.texts(css(".results td:nth-child(3)")) == [
    "533–505 BC, 454–428 BC, 373–340 BC",
    "512–448 BC, 345–307 BC, 289–263 BC",
    "559–525 BC, 431–367 BC",
  ]
  expect tab.texts(css(".results td:nth-child(4)")) == ["449–429 BC", "489–469 BC", "554–534 BC"]
}

test "a doubtful date is marked wherever it's listed" {
  tab = open_tab("/")
  tab.click("Link all by tree rings")
  enter(tab, "Age, years BP", "2750")
  expect tab.texts(css(".results td:nth-child(3)"))[0].ends_with("(cut off by the curve's end)")
  expect tab.texts(css(".results td:nth-child(4)")).all(text => text.ends_with("(poor fit)"))
  expect tab.has_text(css(".felling"), "(poor fit)")
}

test "the copy has a row for each range, and says that the curve is invented" {
  tab = open_tab("/")
  enter(tab, "Name", " Kurgan 4 ")
  tab.click("Select sample C")
  enter(tab, "Age, years BP", "9000")
  tab.click("Copy for a spreadsheet")
  lines = (tab.copied() else "").lines()
  expect lines.size == 8
  expect lines[1]
    == "A\tKurgan 4\t2290\t15\t\tPractice curve (invented)\t95.4%\t533 BC\t505 BC\t26.8%\t"
  expect lines[7].contains("No year of this curve comes near 9000 ± 20 BP")
}

test "the copy of a linked sample has its ring and its linked dates" {
  tab = open_tab("/")
  tab.click("Link all by tree rings")
  tab.click("Copy for a spreadsheet")
  cells = clipboard_text.read(tab.copied() else "")[2]
  expect cells.join("|")
    == "B|Beam, middle wood|2220|20|45|Practice curve (invented)|95.4%|489 BC|469 BC|96.2%|"
}
