// The markup for anything that gesture.stet moves.
import ../gesture { Grip }

// Follows the pointer for each Draggable inside it.
pub view DragArea(children: view(), ...div) {
  <div
    on.pointermove={gesture.follow(event)}
    on.pointerup={gesture.release(event, keeps: true)}
    on.pointercancel={gesture.release(event, keeps: false)}
    ...
  >
    children()
  </div>
}

// The empty `on.pointermove` captures the pointer, whose moves then bubble up to the DragArea.
// `data-draggable` has typing.stet apply an unfinished entry before the drag begins. With a
// `tabindex`, the arrow keys move it too.
pub view Draggable(grip: Grip, children: view() = view() {}, ...div) {
  <div
    data-draggable
    on.pointerdown={gesture.grab(grip, event)}
    on.pointermove={}
    on.keydown={gesture.nudge(grip, event)}
    ...
  >
    children()
  </div>
}
