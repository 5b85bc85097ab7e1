// Keeps an entry that is left without Enter. A field only reports it as it loses the focus, and the
// browser's own moment for that doesn't always suit. A view only has to use Field, and Draggable
// for what it drags itself. Every other control is known here by its kind in HTML.
import browser
import page

// These act as soon as they're pressed.
const dragged = "[data-draggable], [type=range]"

// These act when they're let go, and only if they're still under the pointer.
const clicked = "button, summary, label"

// These need the focus as they're pressed, even inside a label.
const fields = "select, input:not([type=checkbox])"

// The id of the field whose entry is unfinished.
var typed_in: Text? = none

// The latest press left a field for something that is dragged.
var has_left_for_drag = false

// The control that is being clicked, while the field keeps the focus.
var held: Element? = none

// Use this in place of `<input>` for any text or number that is applied by `on.change`. A number
// needs `required`, `min` and `max`, since it's the browser that says whether an entry is valid.
pub view Field(id: HtmlName, ...input) {
  // An `on.input` of the field's own would set it back to its `value` at every key.
  <input id={id} on.mount={watch_field(element)} .../>
}

fn watch_field(field: Element) {
  field.on_input(_ => @typed_in = field.id)
  field.on_change(_ => @typed_in = none)
}

// These listeners capture, so that they run before any control's own.
task watch_presses {
  document.on_pointerdown(event => finish_before_drag(event), capture: true)
  document.on_touchend(event => drop_stray_click(event), capture: true)
  document.on_mousedown(event => wait_for_release(event), capture: true)
  document.on_mouseup(_ => finish_before_click(), capture: true)
}

// A mouse would take the focus just after the drag began, and a finger wouldn't take it at all.
fn finish_before_drag(event: Event) {
  pressed = pressed_while_typing(event, dragged)
  @has_left_for_drag = pressed is not none
  if pressed is some(control) { leave_field_for(control) }
}

// A tap ends with a click on whatever is then under the finger, and the entry may have moved
// something else there.
fn drop_stray_click(event: Event) {
  if @has_left_for_drag and event.cancelable { event.prevent_default() }
}

// An entry can change the page's height, which would move the control from under the pointer. So
// the field keeps the focus until the release. A tap sends these mouse events too.
fn wait_for_release(event: MouseEvent) {
  is_click = event.button == 0 and pressed_while_typing(event, fields) is none
  @held = if is_click { pressed_while_typing(event, clicked) } else { none }
  if @held is not none { event.prevent_default() }
}

// By now the browser has chosen what the click is for, but hasn't sent it.
fn finish_before_click() {
  if replace(edit @held, none) is some(control) { leave_field_for(control) }
}

// An entry that isn't valid changes nothing, and is only turned down with a notice if the browser
// itself moves the focus.
fn pressed_while_typing(event: Event, selector: Str) -> Element? {
  if @typed_in is none or page.exists(":focus:invalid") { return none }
  target = try event.target
  (try target.as<Element>()).closest(selector)
}

// Not every control can take the focus, so the field gives it up first.
fn leave_field_for(control: Element) {
  if document.active_element is some(field) { field.blur() }
  control.focus(focus_visible: false, prevent_scroll: true)
}

task finish_before_leaving_page {
  loop {
    await Window.wait_for(["pagehide", "visibilitychange"])
    if @typed_in is some(id) and page.exists(page.id_selector(id)) { Window.report_change(id) }
  }
}
