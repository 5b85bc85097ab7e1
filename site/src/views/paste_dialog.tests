import test_tabs { css, open_tab, role }
import ../screen { ranges }
import ../steps { enter, paste_curve }

with test_tabs

// With this curve's error, 2290 ± 15 becomes 2290 ± 25 cal BP, and 95.4% of that is 100 years.
const straight = "3000,3000,20\n2000,2000,20"

test "a pasted curve is used until the practice curve is chosen again, and can't be shaped" {
  tab = open_tab("/")
  tab.click("Shape the curve")
  expect tab.count(css(".dot")) > 0
  paste_curve(tab, straight)
  expect ranges(tab) == ["391–292 BC"] and tab.texts(css(".curve-name b")) == ["Your curve"]
  expect tab.count(css(".dot")) == 0 and not tab.is_visible("Shape the curve")
  tab.click("Practice")
  expect ranges(tab).size == 3
  tab.click("Pasted")
  expect ranges(tab) == ["391–292 BC"]
}

test "Undo takes back one pasted curve at a time, and the segmented buttons follow" {
  tab = open_tab("/")
  paste_curve(tab, "2000,2000\n3000,3000")
  expect ranges(tab) == ["371–312 BC"]
  paste_curve(tab, "2000,1900\n3000,2900")
  expect ranges(tab) == ["471–412 BC"]
  tab.click("Undo")
  expect ranges(tab) == ["371–312 BC"]
  expect tab.texts(css(".segmented [aria-pressed=true]"))
    == ["BC / AD", "Pasted", "Whole curve", "95.4%", "Exact"]
  tab.click("Undo")
  expect ranges(tab) == ["533–505 BC", "454–428 BC", "373–340 BC"]
  expect not tab.is_visible(role(:button, "Practice"))
    and not tab.is_visible(role(:button, "Pasted"))
}

test "the dialog says how it read the rows, and nothing changes if it's canceled" {
  tab = open_tab("/")
  tab.click("Paste a curve")
  expect tab.is_disabled("Use this curve")
  tab.type("Rows of the curve", "-500,2400\n-400,oops")
  expect tab.has_text(css(".parse-message"), "Line 2 needs") and tab.is_disabled("Use this curve")
  tab.type("Rows of the curve", "-500,2400\n-400,2300")
  tab.type("The years are", "AD, or negative for BC")
  expect tab.is_visible("2 points, covering 500–400 BC.")
  tab.press("escape")
  expect tab.count(css("dialog")) == 0 and tab.is_disabled("Undo")
}

test "rows outlast a slip onto Escape, but not Cancel or their own use" {
  tab = open_tab("/")
  fields = ["Rows of the curve", "Name of the curve", "The years are"]
  tab.click("Paste a curve")
  blank = fields.map(field => tab.value(field))
  tab.type("Rows of the curve", "-500,2400\n-400,2300")
  tab.type("Name of the curve", "From the handout")
  tab.type("The years are", "AD, or negative for BC")
  typed = fields.map(field => tab.value(field))
  tab.press("escape")
  tab.click("Paste a curve")
  expect fields.map(field => tab.value(field)) == typed
  tab.click(each("Cancel", "Use this curve"))
  tab.click("Paste a curve")
  expect fields.map(field => tab.value(field)) == blank
}

test "a curve can come from a file, if that is text" {
  tab = open_tab("/")
  tab.add_file("sheet.xls", "application/octet-stream", [0xff, 0xfe, 0xd0])
  tab.add_file("line.14c", "text/plain", straight.bytes)
  tab.click("Paste a curve")
  tab.drop_files(css(".drop-zone"), ["sheet.xls"])
  expect tab.has_text(css(".parse-message"), "sheet.xls isn't UTF-8 text")
  tab.drop_files(css(".drop-zone"), ["line.14c"])
  tab.click("Use this curve")
  expect ranges(tab) == ["391–292 BC"] and tab.texts(css(".curve-name b")) == ["line.14c"]
}

test "on a flat curve, the page owns up to the tie" {
  tab = open_tab("/")
  paste_curve(tab, "2000,2300\n2999,2300")
  enter(tab, "Age, years BP", "2300")
  expect ranges(tab) == ["1050–97 BC"]
  expect tab.has_text(css(".answer"), "46 years that were left out are just as probable")
}

test "the page lists every range and every caution at once" {
  tab = open_tab("/")
  tab.click("cal BP")

  // The even years all miss 2290 ± 15 by three standard deviations, and the odd ones are far off.
  paste_curve(tab, List.filled_by(23, year => "{year},{2335 + year % 2 * 400}").join("\n"))
  tab.type("Probability to cover", "500")
  expect ranges(tab) == [22, 20, 18, 16, 14, 12].map(year => "{year} cal BP")
  expect tab.texts(css(".answer .alert")).map(it => it.first_bytes(14))
    == ["Even the best ", "The curve ends", "6 years that w"]
}

// What the dialog says of some lines. They can be used just if it counts their points.
fn message_for(lines: [Str]) -> Text {
  tab = open_tab("/")
  tab.click("Paste a curve")
  tab.paste("Rows of the curve", lines.join("\n"))
  message = tab.texts(css(".parse-message")).join("")
  expect tab.is_disabled("Use this curve") == not message.contains(" points, ")
  message
}

test "a row that was cut short is refused, unless no row gives an error" {
  advice = "gives no error, though other rows do. Give it one, which may be written as 0."
  expect message_for(["2465,2430,14", "2460,2425,14", "2455,24", "2450,2420,14"])
    == "Line 3 {advice}"
  expect message_for(["2465,2430,14", "2460,2425,14", "2455,2422,0", "2450,2420,14"])
    == "4 points, covering 516–501 BC."
  expect message_for(["2465,2430", "2460,2425,", "2455,2422,14"]) == "Line 1 {advice}"
  expect message_for(["2465,2430", "2460,2425,"]) == "2 points, covering 516–511 BC."
}

test "thousands separators are refused, and a .14c file's rows aren't taken for them" {
  expect message_for(["10,000, 8,900, 20", "11,500, 10,000, 25"])
    == "Line 1 seems to have a comma inside a number. Remove the thousands separators."
  expect message_for(["10, 126, 9,-14.4,1.1", "0,199,11,-24.5,1.3"])
    == "2 points, covering AD 1940–1950."
}
