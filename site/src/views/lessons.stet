// A button for each experiment, and a line that says what to do.
import widgets/dialog
import ../bench
import ../lesson { Lesson }
import ../viewing

pub view Lessons() {
  var started: Lesson? = none

  // The stories are all about the practice curve.
  live open = if bench.pasted is none { @started } else { none }

  action start(chosen: Lesson) {
    skip if running

    if lesson.would_lose_work(bench.current) and not await confirm_replacing() { return }
    bench.make(:start_over(chosen.survey()))
    viewing.set_zoom(none)
    viewing.set_shaping(chosen == :straight)
    @started = chosen
  }

  <section class="lessons" aria-label="Things to try">
    <div class="choices">
      <span>"Try"</span>
      for choice in Lesson.all {
        <button class="small" aria-current={choice == @open} on.click={start(choice)}>
          {choice.title}
        </button>
      }
    </div>
    <p class="story" aria-live="polite">
      if @open is some(chosen) {
        {lesson.story(chosen)}
      } else {
        "The curve shows what wood from each calendar year measures today. Drag the round handle up and down, and watch the likely years split and merge. The ± handles set the uncertainty."
      }
    </p>
  </section>
}

fn confirm_replacing() -> Bool {
  await dialog.confirm(
    "Replace your samples with the example's?",
    detail: "This also resets the practice curve and the timbers' names. A pasted curve is kept, and Undo brings back the rest until you leave the page.",
    accept: "Replace",
  )
}
