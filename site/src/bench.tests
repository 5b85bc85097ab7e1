import test_tabs { css, open_tab }
import ./reading { enter, measurement, paste_curve, point_at_age, ranges }

with test_tabs

test "samples, links and both curves outlast a reload" {
  tab = open_tab("/")
  tab.click("Link all by tree rings")
  paste_curve(tab, "3000,3000,20\n2000,2000,20")
  on_pasted = ranges(tab)
  tab.reload()
  expect ranges(tab) == on_pasted and tab.texts(css(".curve-name b")) == ["Your curve"]
  tab.click("Practice")
  expect ranges(tab) == ["449–429 BC"]
}

test "what was undone stays undone after a reload" {
  tab = open_tab("/")
  enter(tab, "Age, years BP", "2455")
  tab.click("Undo")
  tab.reload()
  expect measurement(tab) == "2290 ± 15 BP"
}

test "a change in another tab ends a drag here, and isn't overwritten or undone" {
  (first, second) = (open_tab("/"), open_tab("/"))
  enter(first, "Uncertainty, ± 1σ", "16")
  first.hover("Center of the measurement")
  first.pointer_down()
  point_at_age(first, 2600)
  enter(second, "Age, years BP", "2455")
  point_at_age(first, 2650)
  first.pointer_up()
  expect measurement(first) == "2455 ± 16 BP" and measurement(second) == "2455 ± 16 BP"
  expect first.is_disabled("Undo")
}

test "the page still works when it can't save" {
  tab = open_tab("/")
  tab.set_storage_full(true)
  enter(tab, "Age, years BP", "2455")
  expect ranges(tab) == ["755–585 BC"]
}

test "a saved survey that breaks the rules gives way to the example" {
  tab = open_tab("/")
  paste_curve(tab, "3000,3000,20\n2000,2000,20")
  text = tab.stored(:local, "survey") else panic("nothing was saved")
  (good, bad) =
    each((`"selected":0`, `"selected":3`), (`"year":3000`, `"year":2000`), (`"b"`, `"a"`))
  expect text.contains(good)
  tab.store(:local, "survey", text.replace(good, bad))
  tab.reload()
  expect ranges(tab) == ["533–505 BC", "454–428 BC", "373–340 BC"]
}
