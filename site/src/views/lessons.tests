// These tests check that each story comes true.
import random
import test_tabs { BrowserTab, css, open_tab }
import ../screen { gaps, measurement, order, ranges }
import ../steps { drag_to_age, enter, paste_curve }

with test_tabs

test "two of three ranges merge at the wiggle's crest" {
  tab = open_tab("/")
  tab.click("Three answers")
  expect ranges(tab).size == 3
  enter(tab, "Age, years BP", "2360")
  expect ranges(tab).size == 2
}

test "a rougher result has one range" {
  tab = open_tab("/")
  tab.click("A rougher result")
  expect ranges(tab).size == 1
}

test "precision doesn't help on the plateau, and the slope gives 23 years" {
  tab = open_tab("/")
  tab.click("Precise but vague")
  enter(tab, "Uncertainty, ± 1σ", "1")
  expect tab.texts(css(".extent"))[0] == "160 years"
  tab.click("A lucky sample")
  tab.click("Replace")
  expect tab.texts(css(".extent"))[0] == "23 years"
}

test "turning the wiggles up splits the range" {
  tab = open_tab("/")
  tab.click("No wiggles")
  expect ranges(tab) == ["443–362 BC"]
  tab.type("Wiggle size", "100")
  expect ranges(tab).size == 3
}

test "a lesson asks before it replaces named samples, keeps a pasted curve, and can be undone" {
  tab = open_tab("/")
  enter(tab, "Name", "Kurgan 4")
  paste_curve(tab, "3000,3000\n2000,2000")
  tab.click("Count the rings")
  tab.click("Cancel")
  expect tab.value("Name") == "Kurgan 4"
  tab.click("Count the rings")
  tab.click("Replace")
  expect ranges(tab) == ["449–429 BC"] and tab.is_visible("Pasted")
  tab.click("Undo")
  expect tab.value("Name") == "Kurgan 4"
}

test "a lesson asks before it replaces numbers that no story says to change" {
  tab = open_tab("/")
  (letter, field) =
    each(("B", "Age, years BP"), ("C", "Uncertainty, ± 1σ"), ("A", "Rings from outside"))
  tab.click("Select sample {letter}")
  enter(tab, field, "2431")
  tab.click("Three answers")
  tab.click("Cancel")
  expect tab.value(field) == "2431"
}

test "on a pasted curve, a lesson asks before it replaces even the first measurement" {
  tab = open_tab("/")
  paste_curve(tab, "3000,3000\n2000,2000")
  enter(tab, "Age, years BP", "2431")
  tab.click("Three answers")
  tab.click("Cancel")
  expect tab.value("Age, years BP") == "2431"
}

test "someone who only follows the stories is never asked" {
  tab = open_tab("/")
  for title in tab.texts(css(".choices button")) + ["Three answers"] {
    tab.press_in("Center of the measurement", "up")
    tab.press_in("Upper edge of the measurement", "up")
    tab.click(title)
    expect tab.count(css("dialog")) == 0
  }
}

test "a typed age is work through a drag and a reload, until a lesson replaces it" {
  tab = open_tab("/")
  enter(tab, "Age, years BP", "2412")
  drag_to_age(tab, "Center of the measurement", 2420)
  tab.reload()
  tab.click("A lucky sample")
  tab.click("Cancel")
  expect measurement(tab) == "2420 ± 15 BP"
  tab.click("A lucky sample")
  tab.click("Replace")
  expect measurement(tab) == "2600 ± 15 BP"
  drag_to_age(tab, "Center of the measurement", 2500)
  expect measurement(tab) == "2500 ± 15 BP"
  tab.click("Three answers")
  expect tab.count(css("dialog")) == 0 and measurement(tab) == "2290 ± 15 BP"
}

type Step = type_age | type_error | nudge_age | nudge_error | undo | redo | reload | experiment

// Sample A's measurement, and whether a number has been typed since the last experiment.
data State { age: Int, error: Int, is_typed: Bool = false }

test "whatever came before, a lesson asks just when a typed number hasn't been undone or replaced" {
  set_time_limit(120s)
  seed: u64 = each(0, 1, 2, 3)
  tab = open_tab("/")
  var rng = random.new(seed), states: List<State> = [State { age: 2290, error: 15 }], at = 0
  for _ in 0..25 {
    var next = states[at]
    step = Step.all[rng.below(Step.all.size)]
    match step {
      // The experiments' own numbers can be typed too.
      :type_age => {
        next.age = [2290, 2600, 2412][rng.below(3)]
        enter(tab, "Age, years BP", "{next.age}")
      }
      :type_error => {
        next.error = [15, 23][rng.below(2)]
        enter(tab, "Uncertainty, ± 1σ", "{next.error}")
      }
      :nudge_age => {
        next.age += 1
        tab.press_in("Center of the measurement", "up")
      }
      :nudge_error => {
        next.error += 1
        tab.press_in("Upper edge of the measurement", "up")
      }
      :undo | :redo => {
        tab.press_in(
          "Center of the measurement",
          if step == :undo { "ctrl+z" } else { "ctrl+shift+z" },
        )
        at = (at + if step == :undo { -1 } else { 1 }).clamp(0, states.size - 1)
        next = states[at]
      }
      :reload => {
        tab.reload()
        (states, at) = ([next], 0)
      }
      :experiment => {
        tab.click("A lucky sample")
        expect tab.is_visible("Replace") == next.is_typed
        keeps = next.is_typed and rng.below(2) == 0
        if next.is_typed {
          tab.click(if keeps { "Cancel" } else { "Replace" })
        }

        if not keeps { next = State { age: 2600, error: 15 } }
      }
    }

    if next != states[at] {
      if step is (:type_age | :type_error) { next.is_typed = true }
      (states, at) = (states[..at + 1] + [next], at + 1)
    }

    expect measurement(tab) == "{next.age} ± {next.error} BP"
  }
}

test "in a survey that was saved before typing was recorded, only the example's numbers are play" {
  (age, error) = (each(2290, 2600), each(15, 16))
  tab = open_tab("/")
  samples = [
    `{"letter":"a","name":"Beam, outer wood","age":AGE,"error":ERROR,"ring":5,"is_linked":false}`,
    `{"letter":"b","name":"Beam, middle wood","age":2220,"error":20,"ring":45,"is_linked":true}`,
    `{"letter":"c","name":"Beam, heartwood","age":2355,"error":20,"ring":110,"is_linked":false}`,
  ].join(",")
    .replace("AGE", "{age}")
    .replace("ERROR", "{error}")
  tab.store(:local, "survey", `{"samples":[` + samples + `],"selected":0,"level":683}`)
  tab.reload()
  expect tab.texts(css(".level output")) == ["68.3%"]
  tab.press_in("Center of the measurement", "up")
  tab.reload()
  expect measurement(tab) == "{age + 1} ± {error} BP"
  tab.click("Three answers")
  expect tab.is_visible("Replace") == ((age, error) != (2290, 15))
}

test "choosing a timber for a sample that isn't linked changes no date, but is work" {
  tab = open_tab("/")
  dates = tab.texts(css(".results td"))
  tab.click("Select sample B")
  tab.type("Timber", "Timber 3")
  expect tab.texts(css(".results td")) == dates and tab.count(css(".slice")) == 0
  tab.click("Three answers")
  expect tab.is_visible("Replace")
}

test "A or B could be the older until they're linked, and the next lesson clears both unasked" {
  tab = open_tab("/")
  tab.click("Which came first?")
  expect order(tab) == ["59.1%", "0.1%", "40.9%"]
  expect gaps(tab) == [
    "88–158 years younger (22.3%)",
    "7–72 years younger (17.1%)",
    "3–135 years older (42.8%)",
    "152–214 years older (11.6%)",
    "233–249 years older (1.7%)",
  ]
  tab.click("Link all by tree rings")
  expect order(tab) == ["0%", "0%", "100%"] and gaps(tab) == ["exactly 40 years younger (100%)"]
  tab.click(each("Three answers", "Count the rings"))
  expect tab.count(css("dialog")) == 0 and (tab.value("First"), tab.value("Second")) == ("", "")
}
