// Keeps an entry that is left without Enter. A field only reports it as it loses the focus, and the
// browser's own moment for that doesn't always suit.
import browser
import ../bench
import ../timber { Timber }

// These act as soon as they're pressed. `.center` is the measurement's line.
const dragged = "[role=slider], [type=range], .center"

var is_typing = false

pub fn set_typing(is_on: Bool) { @is_typing = is_on }

// These listeners capture, so that they run before any control's own.
task watch_presses {
  document.on_pointerdown(event => finish_before_drag(event), capture: true)
}

// A mouse would take the focus just after the drag began, and a finger wouldn't take it at all.
fn finish_before_drag(event: Event) {
  if pressed_while_typing(event, dragged) is some(control) { leave_field_for(control) }
}

fn pressed_while_typing(event: Event, selector: Str) -> Element? {
  if not @is_typing { return none }
  target = try event.target
  (try target.as<Element>()).closest(selector)
}

// Not every control can take the focus, so the field gives it up first.
fn leave_field_for(control: Element) {
  if document.active_element is some(field) { field.blur() }
  control.focus(focus_visible: false, prevent_scroll: true)
}

task finish_before_leaving_page {
  loop {
    await Window.wait_for(["pagehide", "visibilitychange"])
    if not @is_typing { continue }
    for id in ["name", "age", "error", "ring"] { Window.report_change(id) }
    for timber in Timber.all {
      if bench.linked.any(it => it.timber == timber) {
        Window.report_change("timber-{timber.name}")
      }
    }
  }
}
