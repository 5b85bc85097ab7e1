// The tests of an entry that is left without Enter, whichever view has its field or takes the
// press. To `type` here is to leave the entry unfinished, without pressing Enter.
import test_tabs { BoundingBox, BrowserTab, becomes_true, css, open_tab, role }
import ../screen { measurement, table_column }
import ../steps { copy_sheet, drag_to_age, enter, hold }

with test_tabs

type Exit = reload | close | hide | add | touch_tab | touch_lane | touch_pin | touch_unlink

// Leaves a field on a page whose samples are linked, and returns the tab to go on in.
fn leave(tab: BrowserTab, exit: Exit) -> BrowserTab {
  match exit {
    :reload => tab.reload()
    :close | :hide => {
      if exit == :close { tab.close() } else { tab.hide() }
      return open_tab("/")
    }
    :add => tab.click("Add a sample")
    :touch_tab => tab.tap(role(:tab, "C"))
    :touch_lane => tab.tap("Select sample C")
    :touch_pin => tab.tap("Ring of sample C")
    :touch_unlink => {
      tab.tap("Unlink all")
      tab.click("Link all by tree rings")
    }
  }

  tab
}

test "whatever is being typed is kept for its own sample, however the field is left" {
  set_time_limit(120s)
  exit = each(Exit.all)
  var tab = open_tab("/")
  tab.click("Link all by tree rings")
  for field in ["Name", "Age, years BP", "Uncertainty, ± 1σ", "Rings from outside"] {
    tab.type(field, "2300")
    tab = leave(tab, exit)
    tab.click("Select sample C")
    expect tab.value(field) != "2300"
    tab.click("Select sample A")
    expect tab.value(field) == "2300"
  }
}

test "a timber's name that is still being typed is kept, however the field is left" {
  set_time_limit(120s)
  exit = each(Exit.all)
  tab = open_tab("/")
  tab.click("Link all by tree rings")
  tab.type("Name of Timber 1", "Lid")
  expect leave(tab, exit).texts(css(".slice h2")) == ["Timber 1: Lid"]
}

test "a name that is still being typed outlasts a reload" {
  tab = open_tab("/")
  tab.type("Name", "Kurgan 4")
  tab.reload()
  expect tab.value("Name") == "Kurgan 4"
}

test "the page can be left after another tab has taken away the field that was being typed in" {
  (tab, other) = (open_tab("/"), open_tab("/"))
  tab.click("Link all by tree rings")
  tab.type("Name of Timber 1", "Lid")
  other.click("Unlink all")
  expect tab.count(css(".slice")) == 0
  saved = tab.stored(:local, "survey")
  tab.reload()
  expect tab.stored(:local, "survey") == saved
}

test "a number that makes no sense isn't kept when the page is left" {
  tab = open_tab("/")
  tab.type("Uncertainty, ± 1σ", "5001")
  tab.reload()
  expect measurement(tab) == "2290 ± 15 BP"
}

test "an age that is still being typed goes to the sample that it was typed for" {
  tab = open_tab("/")
  tab.type("Age, years BP", "2300")
  tab.click(role(:tab, "B"))
  expect measurement(tab) == "2220 ± 20 BP"
  tab.click(role(:tab, "A"))
  expect measurement(tab) == "2300 ± 15 BP"
}

test "an age that is still being typed isn't lost when a finger takes another sample's pin" {
  tab = open_tab("/")
  tab.click("Link all by tree rings")
  tab.type("Age, years BP", "2300")
  tab.finger_down("Ring of sample C", 14.0, 14.0)
  tab.finger_up()
  expect table_column(tab, "Measurement") == ["2300 ± 15 BP", "2220 ± 20 BP", "2355 ± 20 BP"]
}

test "an entry is kept when the mouse clicks or drags another sample's pin" {
  tab = open_tab("/")
  tab.click("Count the rings")
  tab.type("Age, years BP", "2400")
  tab.click("Ring of sample C")
  expect measurement(tab) == "2355 ± 20 BP"
    and table_column(tab, "Measurement")[0] == "2400 ± 15 BP"
  expect tab.texts(css(".felling b")) == ["422–407 BC (poor fit)"]
  tab.click("Undo")
  expect table_column(tab, "Measurement")[0] == "2290 ± 15 BP"
    and tab.texts(css(".felling b")) == ["444–424 BC"]

  tab.click("Select sample A")
  tab.type("Name", "Post")
  hold(tab, "Ring of sample C")

  // The timber shows 150 rings, so this is ring 30.
  tab.point_at(css(".timber"), 0.8 * tab.bounding_box(css(".timber")).width, 30.0)
  tab.pointer_up()
  expect tab.value("Rings from outside") == "30"
  expect table_column(tab, "Sample")[0] == "A Post"
}

test "the first drag after typing moves the handle, and each is a step of Undo" {
  tab = open_tab("/")
  tab.type("Uncertainty, ± 1σ", "30")
  drag_to_age(tab, "Center of the measurement", 2400)
  expect measurement(tab) == "2400 ± 30 BP"
  tab.click("Undo")
  expect measurement(tab) == "2290 ± 30 BP"
  tab.click("Undo")
  expect measurement(tab) == "2290 ± 15 BP"
}

test "a new sample starts from the entry that Add leaves, and each is a step of Undo" {
  tab = open_tab("/")
  tab.type("Age, years BP", "2400")
  tab.click("Add a sample")
  others: List<Text> = ["2220 ± 20 BP", "2355 ± 20 BP"]
  expect table_column(tab, "Measurement") == ["2400 ± 15 BP"] + others + ["2400 ± 15 BP"]
  tab.click("Undo")
  expect table_column(tab, "Measurement") == ["2400 ± 15 BP"] + others
  tab.click("Undo")
  expect table_column(tab, "Measurement") == ["2290 ± 15 BP"] + others
}

type Interruption = nothing | mouse_drag | finger_drag

test "a number that is still in its field is work too, by mouse or by finger" {
  set_time_limit(120s)
  (field, interruption) = (each("Age, years BP", "Uncertainty, ± 1σ"), each(Interruption.all))
  tab = open_tab("/")
  tab.type(field, "2300")
  match interruption {
    :nothing => {}
    :mouse_drag => drag_to_age(tab, "Center of the measurement", 2310)
    :finger_drag => {
      tab.finger_down("Center of the measurement", 14.0, 14.0)
      tab.finger_move("Center of the measurement", 14.0, 4.0)
      tab.finger_up()
    }
  }

  if interruption == :mouse_drag { tab.click("Three answers") } else { tab.tap("Three answers") }
  expect tab.is_visible("Replace")
}

type Pointer = mouse | finger

const entries: List<(Text, Text)> = [
  ("Name", "Post"),
  ("Age, years BP", "2600"),
  ("Uncertainty, ± 1σ", "30"),
  ("Rings from outside", "20"),
  ("Name of Timber 1", "Lid"),
]

// Drags up and to the left, by the same distance even if the target moves when it's pressed.
fn drag(tab: BrowserTab, target: Str, pointer: Pointer) {
  box = tab.bounding_box(target)
  (x, y) = (box.width / 2.0, box.height / 2.0)
  (to_x, to_y) = (box.x + x - 30.0, box.y + y - 20.0)
  match pointer {
    :mouse => {
      tab.point_at(target, x, y)
      tab.pointer_down()
      tab.point_at(css("html"), to_x, to_y)
      tab.pointer_up()
    }
    :finger => {
      tab.finger_down(target, x, y)
      tab.finger_move(css("html"), to_x, to_y)
      tab.finger_up()
    }
  }
}

// What is saved now, and after each of two presses of Undo.
fn undo_twice(tab: BrowserTab) -> List<Text?> {
  var saved: List<Text?> = [tab.stored(:local, "survey")]
  for _ in 0..2 {
    tab.click("Undo")
    saved.push(tab.stored(:local, "survey"))
  }

  saved
}

test "any drag that leaves any field does what it would have done after Enter" {
  set_time_limit(180s)
  pointer = each(Pointer.all)
  target = each(
    "Center of the measurement",
    "Upper edge of the measurement",
    css(".center"),
    "Curve at 451 BC",
    "Ring of sample A",
    "Ring of sample C",
    "Probability to cover",
    "Wiggle size",
  )

  // The whole page is in view, so nothing scrolls.
  tab = open_tab("/")
  tab.resize(1280, 2000)
  tab.click("Count the rings")
  tab.click("Shape the curve")
  for (field, text) in entries {
    enter(tab, field, text)
    drag(tab, target, pointer)
    after_enter = undo_twice(tab)
    expect after_enter[0] != after_enter[1] and after_enter[1] != after_enter[2]
    tab.type(field, text)
    drag(tab, target, pointer)
    expect undo_twice(tab) == after_enter
  }
}

// Scrolls until the target is just above the bottom of the window, where all that an entry changes
// is in view above it.
fn scroll_just_to(tab: BrowserTab, target: Str, window_height: Int) {
  box = tab.bounding_box(target)
  tab.scroll_by(css(".sample-tabs"), 0.0, box.y + box.height + 4.0 - F64(window_height))
}

test "the first click on Copy after typing copies the new dates" {
  (width, height) = each((1280, 800), (1920, 950))
  tab = open_tab("/")
  tab.resize(width, height)
  tab.click("Which came first?")
  tab.click("Copy for a spreadsheet")
  expect becomes_true(1m, () => not tab.is_visible("Copied, with a row for each range."))
  tab.type("Age, years BP", "2600")
  scroll_just_to(tab, "Copy for a spreadsheet", height)
  rows = copy_sheet(tab).filter(row => row.sample == "A")
  expect tab.is_visible("Copied, with a row for each range.")
  expect rows.map(row => [row.age, row.uncertainty, row.from, row.to, row.probability])
    == [["2600", "15", "813 BC", "791 BC", "95.6%"]]
}

test "the first tap on Copy after typing copies the new comparison" {
  tab = open_tab("/")
  tab.resize(390, 800)
  tab.tap("Which came first?")
  tab.type("Age, years BP", "2600")
  scroll_just_to(tab, "Copy the comparison", 800)
  tab.tap("Copy the comparison")
  lines = (tab.copied() else "").lines()
  expect lines.has("The first is older: >99.9%")
  expect lines.first_where(it => it.starts_with("Gap")) == "Gap: 287–356 years older (55.8%)"
}

fn middle(box: BoundingBox) -> (F64, F64) { (box.x + box.width / 2.0, box.y + box.height / 2.0) }

test "no control moves while it's pressed, and the entry is kept even if the pointer slides off" {
  set_time_limit(180s)
  tab = open_tab("/")
  tab.resize(1280, 2400)
  tab.click("Which came first?")
  controls = css("button, summary, .link-switch")
  for i in 0..tab.bounding_boxes(controls).size {
    // These two ages have different numbers of ranges.
    age = if i % 2 == 0 { "2600" } else { "2290" }
    tab.type("Age, years BP", age)
    (x, y) = middle(tab.bounding_boxes(controls)[i])
    tab.point_at(css("html"), x, y)
    tab.pointer_down()

    // A pressed button shrinks a little, about its middle.
    (held_x, held_y) = middle(tab.bounding_boxes(controls)[i])
    expect (held_x - x).hypot(held_y - y) < 1.0
    tab.point_at(css("html"), 2.0, 2.0)
    tab.pointer_up()
    expect measurement(tab) == "{age} ± 15 BP"
  }
}

test "any click or tap that leaves a field does what it would have done after Enter" {
  set_time_limit(180s)
  (pointer, width) = each((Pointer.mouse, 1280), (Pointer.finger, 390))
  target = each(
    "Undo",
    "Select sample B",
    role(:tab, "C"),
    "Remove this sample",
    "Link by rings",
    css(".link-switch"),
    "68.3%",
    css(".notes details:first-child summary"),
    "Ring of sample C",
    "Copy for a spreadsheet",
    css(".results .segmented button:last-child"),
  )

  var outcomes = List<(Text, Text?, Text?)>()
  for person in ["with Enter", "without"] {
    tab = open_tab("/", browser: person)
    tab.resize(width, 800)
    tab.click("Count the rings")

    // This brings a caution, which moves all that is below it.
    tab.type("Age, years BP", "2600")
    if person == "with Enter" { tab.press("enter") }
    scroll_just_to(tab, target, 800)
    match pointer {
      :mouse => tab.click(target)
      :finger => tab.tap(target)
    }

    outcomes.push((tab.screen(), tab.stored(:local, "survey"), tab.copied()))
  }

  expect outcomes[1] == outcomes[0]
}

test "a click or a drag that leaves a number that makes no sense turns it down, and does its job" {
  tab = open_tab("/")
  tab.type("Uncertainty, ± 1σ", "9999")
  if each(true, false) {
    tab.click("68.3%")
    expect tab.texts(css(".level output")) == ["68.3%"]
  } else {
    drag_to_age(tab, "Center of the measurement", 2400)
    expect measurement(tab) == "2400 ± 15 BP"
  }

  // The rest of the notice is in the browser's own words.
  expect becomes_true(
    2s,
    () => tab.texts(role(:alert)).any(it => it.starts_with("Uncertainty, ± 1σ: ")),
  )
  expect tab.value("Uncertainty, ± 1σ") == "15"
}
