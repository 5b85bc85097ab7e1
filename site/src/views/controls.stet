// Controls that several views use.
import icons { Icon }
import widgets/toasts

// A row of buttons, of which the chosen one is pressed. Give the group an ARIA label.
pub view Segmented<T: Copy + Owned + Equal>(
  choices: [T],
  chosen: T,
  label: fn(T) -> Text,
  on.choose: T,
  ...div,
) {
  <div class="segmented" role="group" ...>
    for i, choice in choices key i {
      <button class="small" aria-pressed={choice == chosen} on.click={on.choose(choice)}>
        {label(choice)}
      </button>
    }
  </div>
}

// `text` is only called at the click. A toast then says `done`, or that `what` wasn't copied.
pub view CopyButton(text: fn() -> Text, what: Str, done: Str, children: view(), ...button) {
  action write() {
    skip if running

    if await Clipboard.write(text()) {
      toasts.show(done, kind: :success)
    } else {
      toasts.show("This browser wouldn't copy {what}.", kind: :error)
    }
  }

  <button class="small" on.click={write()} ...>
    <Icon name={icons.clipboard_copy}/>children()
  </button>
}
