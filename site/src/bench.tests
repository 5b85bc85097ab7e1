import random
import test_tabs { css, open_tab }
import ./screen { measurement, ranges, table_column }
import ./steps { enter, hold, paste_curve, point_at_age }

with test_tabs

test "samples, links and both curves outlast a reload" {
  tab = open_tab("/")
  tab.click("Link all by tree rings")
  paste_curve(tab, "3000,3000,20\n2000,2000,20")
  on_pasted = ranges(tab)
  tab.reload()
  expect ranges(tab) == on_pasted and tab.texts(css(".curve-name b")) == ["Your curve"]
  tab.click("Practice")
  expect ranges(tab) == ["449–429 BC"]
}

test "what was undone stays undone after a reload" {
  tab = open_tab("/")
  enter(tab, "Age, years BP", "2455")
  tab.click("Undo")
  tab.reload()
  expect measurement(tab) == "2290 ± 15 BP"
}

test "what was redone stays done after a reload" {
  tab = open_tab("/")
  enter(tab, "Age, years BP", "2455")
  tab.click("Undo")
  tab.click("Redo")
  tab.reload()
  expect measurement(tab) == "2455 ± 15 BP"
}

test "a change in another tab ends a drag here, and isn't overwritten or undone" {
  (first, second) = (open_tab("/"), open_tab("/"))
  enter(first, "Uncertainty, ± 1σ", "16")
  hold(first, "Center of the measurement")
  point_at_age(first, 2600)
  enter(second, "Age, years BP", "2455")
  point_at_age(first, 2650)
  first.pointer_up()
  expect measurement(first) == "2455 ± 16 BP" and measurement(second) == "2455 ± 16 BP"
  expect first.is_disabled("Undo")
}

test "a tab that slept through another's work doesn't save over it" {
  tab = open_tab("/")
  enter(tab, "Name", "Kurgan 4")
  text = tab.stored(:local, "survey") else panic("nothing was saved")
  tab.hide()
  tab.store(:local, "survey", text.replace("Kurgan 4", "Kurgan 5"), is_heard: false)
  tab.show()
  tab.click(each("68.3%", "cal BP"))
  tab.press("ctrl+z")
  tab.reload()
  expect tab.value("Name") == "Kurgan 5"
}

test "a look at another tab costs neither Undo nor work that couldn't be saved" {
  tab = open_tab("/")
  enter(tab, "Age, years BP", "2600")
  tab.set_storage_full(each(false, true))
  enter(tab, "Age, years BP", "2455")
  tab.hide()
  tab.show()
  expect measurement(tab) == "2455 ± 15 BP"
  tab.click("Undo")
  expect measurement(tab) == "2600 ± 15 BP"
}

test "the page still works when it can't save" {
  tab = open_tab("/")
  tab.set_storage_full(true)
  enter(tab, "Age, years BP", "2455")
  expect ranges(tab) == ["755–585 BC"]
}

test "a saved survey that breaks the rules gives way to the example" {
  tab = open_tab("/")
  paste_curve(tab, "3000,3000,20\n2000,2000,20")
  text = tab.stored(:local, "survey") else panic("nothing was saved")
  (good, bad) = each(
    (`"selected":0`, `"selected":3`),
    (`"year":3000`, `"year":2000`),
    (`"b"`, `"a"`),
    (`"error":15`, `"error":0`),
    (`"timber":"one"`, `"timber":"five"`),
    (`"timber_names":["",`, `"timber_names":[`),
  )
  expect text.contains(good)
  tab.store(:local, "survey", text.replace(good, bad))
  tab.reload()
  expect ranges(tab) == ["533–505 BC", "454–428 BC", "373–340 BC"]
}

test "the first version's survey opens whole, with a curve that could no longer be pasted" {
  pulls = List.filled_by(141, i => if i == 100 { "10" } else { "0" }).join(",")
  knots = `[{"year":2000,"age":2000,"error":0},{"year":3000,"age":3000,"error":20}]`
  text = [
    `{"shape":{"wiggle":50,"pulls":[` + pulls + `]}`,
    `"pasted":{"name":"Handout","knots":` + knots + `},"uses_pasted":true`,
    `"samples":[{"letter":"a","name":"Peg","age":2290,"error":15,"ring":5,"is_linked":false}`,
    `{"letter":"b","name":"Post","age":2220,"error":20,"ring":45,"is_linked":false}]`,
    `"selected":1,"level":683}`,
  ].join(",")
  tab = open_tab("/")
  tab.store(:local, "survey", text)
  tab.reload()
  expect ranges(tab) == ["292–251 BC"] and tab.value("Name") == "Post"
  expect tab.texts(css(".curve-name b")) == ["Handout"] and not tab.is_visible(unreadable)
  tab.click("Practice")
  tab.click("Shape the curve")
  expect tab.value("Wiggle size") == "50"
}

test "a survey that was saved when there was one timber opens with everything in Timber 1" {
  rows = [
    `{"letter":"a","name":"","age":2290,"error":15,"ring":5,"is_linked":true}`,
    `{"letter":"b","name":"","age":2220,"error":20,"ring":45,"is_linked":true}`,
    `{"letter":"c","name":"","age":2355,"error":20,"ring":110,"is_linked":true}`,
  ].join(",")
  version = each("", `"stet_version":2,"has_typed_measurement":false,`)
  tab = open_tab("/")
  tab.store(:local, "survey", `{` + version + `"samples":[` + rows + `],"selected":0,"level":954}`)
  tab.reload()
  expect tab.texts(css(".slice h2")) == ["Timber 1"] and tab.texts(css(".pin")) == ["A", "B", "C"]
  expect tab.texts(css(".felling b")) == ["444–424 BC"] and not tab.is_visible(unreadable)
}

const unreadable = "Your saved survey couldn't be read. The next edit will replace it."

test "the page says that a saved survey couldn't be read, until the edit that replaces it" {
  tab = open_tab("/")
  expect not tab.is_visible(unreadable)
  tab.store(:local, "survey", "garbage")
  tab.reload()
  expect tab.is_visible(unreadable) and measurement(tab) == "2290 ± 15 BP"
  tab.reload()
  expect tab.is_visible(unreadable)
  enter(tab, "Name", "Kurgan 4")
  expect not tab.is_visible(unreadable)
  tab.reload()
  expect not tab.is_visible(unreadable) and tab.value("Name") == "Kurgan 4"
}

type Damage = emptied | cut_short | not_a_survey | out_of_limits | from_a_later_page

test "however a survey is damaged, every tab says so for just as long as the damage is saved" {
  set_time_limit(120s)
  tab = open_tab("/")
  enter(tab, "Name", "Kurgan 4")
  text = tab.stored(:local, "survey") else panic("nothing was saved")
  damaged = match each(Damage.all) {
    :emptied => ""
    :cut_short => text.first_bytes(text.size - 1)
    :not_a_survey => "null"
    :out_of_limits => text.replace(`"age":2290`, `"age":-1`)
    :from_a_later_page => text.replace(`"stet_version":2`, `"stet_version":99`)
  }

  expect damaged != text
  tab.store(:local, "survey", damaged)
  other = open_tab("/")
  expect tab.value("Name") == "Kurgan 4" and other.value("Name") == "Beam, outer wood"

  // None of these is an edit.
  for button in ["Select sample B", "cal BP", "95.4%", "Shape the curve"] {
    other.click(button)
    expect tab.is_visible(unreadable) and other.is_visible(unreadable)
    expect tab.stored(:local, "survey") == damaged
  }

  other.click(each("68.3%", "A lucky sample"))
  expect not tab.is_visible(unreadable) and not other.is_visible(unreadable)
  other.click("Undo")
  expect not tab.is_visible(unreadable) and not other.is_visible(unreadable)
}

test "the notice goes at the next edit even if that can't be saved, and is back after a reload" {
  tab = open_tab("/")
  tab.store(:local, "survey", "garbage")
  tab.set_storage_full(true)
  enter(tab, "Name", "Kurgan 4")
  expect not tab.is_visible(unreadable)
  tab.reload()
  expect tab.is_visible(unreadable)
}

test "Undo still reaches a removed sample after an arrow key has been held down" {
  set_time_limit(120s)
  tab = open_tab("/")

  // A short curve keeps this quick.
  paste_curve(tab, "2000,2200\n2001,2300")
  tab.click("Remove this sample")
  tab.click("Remove this sample")
  tab.focus("Probability to cover")
  tab.key_down("left")
  for _ in 0..270 { tab.key_repeat("left") }
  tab.key_up("left")
  expect tab.texts(css(".level output")) == ["68.3%"]
  for _ in 0..273 { tab.press("ctrl+z") }
  expect tab.value("Name") == "Beam, outer wood"
}

type Step = raise_age | same_age | add | remove | undo | redo | reload

// The samples' ages, and which one is selected.
data Kept { ages: List<Int>, selected: Int }

test "Undo, Redo and saving agree with a plain list of every state" {
  set_time_limit(120s)
  seed: u64 = each(1, 2, 3)
  tab = open_tab("/")
  var rng = random.new(seed), states: List<Kept> = [Kept { ages: [2290, 2220, 2355], selected: 0 }]
  var at = 0
  for _ in 0..30 {
    var next = states[at]
    step = Step.all[rng.below(Step.all.size)]
    match step {
      :raise_age | :same_age => {
        if step == :raise_age { next.ages[next.selected] += 7 }
        enter(tab, "Age, years BP", "{next.ages[next.selected]}")
      }
      :add => if next.ages.size < 12 {
        tab.click("Add a sample")
        next = Kept { ages: next.ages + [next.ages[next.selected]], selected: next.ages.size }
      }
      :remove => if next.ages.size > 1 {
        tab.click("Remove this sample")
        _ = next.ages.remove(next.selected)
        next.selected = min(next.selected, next.ages.size - 1)
      }
      :undo | :redo => {
        tab.press_in(
          "Center of the measurement",
          if step == :undo { "ctrl+z" } else { "ctrl+shift+z" },
        )
        at = (at + if step == :undo { -1 } else { 1 }).clamp(0, states.size - 1)
        next = states[at]
      }
      :reload => {
        tab.reload()
        (states, at) = ([next], 0)
      }
    }

    if next != states[at] { (states, at) = (states[..at + 1] + [next], at + 1) }
    expect table_column(tab, "Measurement").map(it => it.cut(' ').0.to_int())
      == next.ages.map(age => some(age))
    expect tab.value("Age, years BP") == "{next.ages[next.selected]}"
    expect tab.is_disabled("Undo") == (at == 0)
    expect tab.is_disabled("Redo") == (at == states.size - 1)
  }
}
