// The survey that is being worked on, and the dates that follow from it.
import storage
import extra/undo
import ./comparison { Side }
import ./curve { Curve }
import ./linking
import ./sample { Letter, Sample }
import ./survey { Edit, Survey }
import ./timber { Timber }

live saved = storage.slot("survey", Survey.example(), on.outside_change: follow_other_tab())

// This runs ahead of what's saved during a drag, or if the browser's storage is full.
pub var current: Survey = @saved.value

// This lasts until the next edit, even if that can't be saved.
pub live is_save_unreadable = @saved.is_unreadable and not @saved.has_failed

// Every repeat of a held key is a step, so a small limit would soon forget real work. This one is
// over nine hours of that.
var history = undo.History<Survey>.new(max_steps: 1_000_000)

// The survey as it was when a drag began, for as long as that goes on.
var before: Survey? = none

pub live is_previewing = @before is not none
pub live can_undo = @history.can_undo()
pub live can_redo = @history.can_redo()

pub live shape = @current.shape

// This is none while the practice curve is in use.
pub live pasted = if @current.uses_pasted { @current.pasted } else { none }

// A copy names its curve, so that a practice date can't be passed on as a real one.
pub live curve_name = @pasted?.name else "Practice curve (invented)"

pub live calibration_curve = if @pasted is some(it) {
  Curve(it.knots.value)
} else {
  Curve(@shape.knots())
}

pub live samples = @current.samples
pub live linked = @samples.filter(it => it.is_linked)
pub live timber_names = @current.timber_names
pub live level = @current.level
pub live findings = linking.date_all(@calibration_curve, @samples, @level)

pub live sample = @samples[@current.selected]
pub live has_partners = @findings.has_partners(@sample.linked_timber())
pub live finding = @findings.samples[@current.selected]

pub live compared = @current.compared

// This is empty until there are two different choices.
pub live sides: List<Side> = if @compared.first is some(first)
    and @compared.second is some(second)
    and first != second {
  [first, second].filter_map(it => comparison.side_of(@findings, it))
} else {
  []
}

// This is slow for long dates, so it follows just the two sides, and not every finding.
pub live comparison = if @sides is [first, second] {
  comparison.compare(first, second, @level)
} else {
  none
}

pub fn linked_in(timber: Timber) -> List<Sample> { @samples.filter(it => it.is_in(timber)) }

// Selecting isn't a step of Undo.
pub fn select(letter: Letter) {
  settle()
  @current.selected = @samples.find_where(it => it.letter == letter) else return
}

// Makes a change as one step of Undo.
pub fn make(change: Edit) {
  settle()
  preview(change)
  settle()
}

// Shows a change in place of the last one that was previewed, so that a whole drag is one step.
pub fn preview(change: Edit) {
  if @before is some(start) { @current = start } else { @before = @current }
  @current.apply(change)
}

// Keeps what is being previewed. A slider has to call this when it's let go, since it sends no
// change event if it ends where it began.
pub fn settle() {
  start = replace(edit @before, none) else return
  if start == @current { return }
  @history.record(start)
  @saved.set(@current)
}

pub fn cancel() {
  if replace(edit @before, none) is some(start) { @current = start }
}

pub fn go_back() {
  settle()
  if @history.undo(edit @current) { @saved.set(@current) }
}

pub fn go_forward() {
  settle()
  if @history.redo(edit @current) { @saved.set(@current) }
}

// A tab that is frozen, or in the back/forward cache, doesn't hear other tabs save.
task catch_up {
  loop {
    await Window.wait_for(["pageshow", "visibilitychange"])
    if Window.is_visible() { @saved.read_again() }
  }
}

// The history has to go, or Undo would erase the other tab's work.
fn follow_other_tab() {
  (@current, @before) = (@saved.value, none)
  @history.clear()
}
