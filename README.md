# Wiggles in a Radiocarbon Date

This web page shows students why one precise radiocarbon measurement can give several separate
ranges of calendar years. They drag a measurement against a wiggly calibration curve, and watch the
likely years split and merge. Then they link samples from one timber by their tree rings, and see
the possibilities narrow. The page has no server, and keeps their work in the browser.

## Start it and date a timber

The page is written in Stet, and needs Node 22.15 or later. Run `stet run --watch`, and open
http://127.0.0.1:8080. To publish it, run `stet release`, which writes the site to site/dist.

1. The page opens on an invented practice curve, with three samples from one roof beam. Sample A
   measures 2290 ± 15 BP, and has three ranges: **533–505 BC, 454–428 BC and 373–340 BC.**
2. Press **Link all by tree rings**, under the chart. The samples are 5, 45 and 110 rings from the
   outside, and only one place puts all three on the curve. A now has just **449–429 BC.**
3. Look at the slice of Timber 1 that has appeared below. Its outermost ring grew in **444–424 BC.**
   If bark lies on that ring, that is when the tree was felled.

For a timber of your own, paste a curve, type each sample's age, uncertainty and ring count, and
switch on "Link by rings". The Try buttons at the top set up seven experiments.

## Rules that must always hold

The first three are the brief's, in SPEC.md.

- Ranges are whole calendar years, chosen from most probable downward until the requested
  probability is covered.
- Separate ranges are never merged across an excluded year.
- Linked samples keep their exact ring spacing. So two dates from one timber are always exactly
  their ring difference apart, with certainty.
- A timber's dates and warnings depend on its own linked samples, and on no other sample.
- A dated timber is marked "cut off" whenever one of its linked samples is marked so alone.
- For a sample that is dated by itself, the explanation puts a split down to the curve whenever a
  less probable year lies between two ranges. It puts a split down to a tie just when every year
  between them ties with the last one chosen.
- The page never calls a year less probable than one that it ties with.
- Swapping the two choices of a comparison swaps older and younger, and changes no number.
- A rounded range contains its exact range, and neither end moves as far as a whole step. The
  brief's rules outrank rounding, so rounded ranges never touch or lose their ring spacing.
- Rounding changes no probability, no caution, and nothing outside the table and its copy.
- Leaving a field by a click, a tap or a drag keeps a valid entry, just as Enter would, and that
  same click, tap or drag does its own job.

## What is proved

The proofs cover the calculations, for any curve and any samples. Each year gets a *weight*, which
is a whole number for how well it matches. The best year's is a billion, and 0 means impossible.

**Choosing ranges**

- No year in a range is impossible, or less probable than a year outside. Of two years that tie, the
  younger is never taken without the older.
- The ranges cover the requested probability, and wouldn't if any one of their years were dropped.
- A range has just the weight of its own years, and two ranges always have a year between them.

**Dating**

- A sample alone is dated by its own measurement, and a timber by just its linked samples. There is
  a date unless a measurement is off the curve, or the rings span more years than the curve has.
- Every weight follows a normal density, with the laboratory's and the curve's errors combined,
  multiplied over linked samples. A year that would put a sample beyond the curve is impossible, so
  only an outermost ring that wasn't measured can have a range there.
- The best year is the most probable, or the oldest of several that tie, and is in a range.
- Each linked sample has the outermost ring's date, moved by its ring count, with the same
  probabilities and marks. If that ring has no date, none of them has.
- A date has each mark just when "Reading a date" below says so. It has as many cautions as marks,
  and one more if five or more tied years were left out.
- The counts of years in the ranges, of tied years left out and of stretches are right.
- A curve has every year from its first point to its last, and BC and AD have no year zero.

**Comparing**

- A timber is compared at its outermost ring, and a linked sample at its linked date. There are
  numbers just when both choices have a date, and swapping them only swaps older and younger.
- Two dates from one timber are exactly their ring difference apart. For any others, each pair of
  years counts towards "older", "the same year" or "younger" by the product of its weights.
- Each gap is weighed by just its own pairs, to 15 digits of the total, and its ranges are chosen as
  for years. It's missing only if a date is over the limit of 5,000 years.

**Rounding**

- A rounded range contains its exact range, and keeps its weight. Each end stays, or goes outward to
  the first round year, which is less than a step away. With Exact, none moves.
- Ranges stay apart, no sample's range leaves the curve, and a timber keeps its ring spacing.
- A range counts as "left exact" just when one of its ends isn't round. The step that rounds one
  date only leaves an end for the three reasons under "Rounding and copying".

**Editing**

- Editing or removing a sample changes no other sample, and neither the probability nor the curves.
  Only pasting changes a pasted curve, so a Try button keeps it.
- Apart from the Try buttons, only Add brings in a sample. The new one isn't linked, and has the
  selected one's choice of timber.
- A timber keeps its name until it's renamed, or a Try button replaces it.
- An edit of a sample clears a choice of the comparison just when the chosen sample is gone, or the
  chosen timber has no linked sample.
- All that is listed as work under "Keeping work" is counted as work.

The proofs take the curve as given, and don't cover Undo, a reload or another tab, each of which
replaces the whole survey. They show that the code follows the definitions in meaning.stet, but not
that those are good statistics, or that a calculation always finishes.

## What is only tested

- The formula is compared with a plain model on random curves, for one to twelve samples. So are the
  curve's straight lines between its points, comparisons, rounded ranges and the explanation of
  several ranges. The poor-fit limits match the chi-squared distribution to two decimals.
- Dating, comparing and rounding are tried for panics at the limits of what can be entered, such as
  a curve of 101,000 years.
- Tests alone check that what you enter reaches the calculations, and all that the page then writes,
  draws and copies, including which cautions it gives.
- They check that every date is rounded with its own ring counts, and that rounding changes nothing
  else. They check the menus' order, and so which way a tie between gaps goes.
- They check pasting, dragging, the keyboard, Undo and saving, including surveys that earlier
  versions saved, and that a Try button asks about work and nothing else.
- Each kind of click, tap and drag out of a field is compared with the same one after Enter.

As it runs, the page checks that a survey has one to twelve samples with different letters, that its
numbers and timbers' names are within their limits, and that a pasted curve's years are in order.

## Other rules

### Entering measurements

- Drag the round handle to move a measurement, and a ± handle to change its uncertainty. The arrow
  keys do the same, ten at a time with Shift. Escape cancels a drag.
- An entry that is still being typed is kept if the page is reloaded or closed. A drag applies it as
  it begins, and a click as it's let go, each as its own step of Undo.
- The probability can be from 0.1% to 99.9%.

### Reading a date

- Point at a year to see its probability, and how far the samples would miss the curve there. Or Tab
  to the likely years, and use the arrow keys, Page Up and Page Down.
- **No date** is given to a measurement that is over four standard deviations from every year, to
  the samples linked to it, or to linked samples whose rings outspan the curve.
- **Ties** go to the older year, and choosing stops as soon as the probability is covered. A caution
  says so if that leaves out five or more tied years. Neighboring ranges that a tie alone separates
  count as one *stretch*.
- **Explanations** of a sample that is dated by itself say how many stretches it has, if there are
  several, and that some less probable years lie between them. With several ranges, they name a tie
  just if it alone separates two, however few its years. A single range isn't said to hold all the
  best matches if a tie left out another stretch. A steep curve is said to tighten any date.
- **Linking** is only said to narrow a date that it shortens with a good fit. With a poor fit, the
  page says that the range is a compromise, and isn't a better date.

A doubtful date has up to three marks, which change no year and no probability.

- **Poor fit** means that the best year fails a chi-squared test at 5%.
- **Cut off** means that the curve ends in a range, or at a year that is over a twentieth as likely
  as the best. For a timber, the curve ends as soon as one sample reaches the end, and a sample that
  is cut off alone marks it too. With several samples, the caution says that a linked sample may lie
  beyond the curve's end, and that those years weren't tried.
- **Later than AD 1950** means that an outermost ring has such a year in its ranges. The page says
  to check the ring counts wherever it writes those ranges, and among each linked sample's cautions.

### Linking timbers

- There can be twelve samples, in four timbers. Choose a sample's timber below its ring count.
- A timber is in use while a sample is linked in it, and only then has a slice, with a field for its
  name. A name has up to 60 characters, and is kept while the timber has no linked sample.

### Comparing two dates

- The menus under "Which came first?" list the timbers in use by number, and then the samples as
  their tabs do. The choices are saved and can be undone. One is cleared when its sample is removed
  or its timber is emptied, and by every Try button but "Which came first?".
- The order uses every year that has weight. Unless the rings settle it, a probability that would
  round to 0% or 100% is written "<0.1%" or ">99.9%", and so is one of the gap's.
- The gap's ranges are listed from younger to older, and drawn with older on the left. One that ends
  at the same year reads "0–5 years older". Of gaps that tie, the first taken is the one that most
  favors the choice that's higher in the menus being older.
- If a choice has no date, the comparison says which and why, and has no numbers, even within one
  timber. It still repeats the other choice's cautions.

### Rounding and copying

- "Round years" takes each end in the table and its copy outward to a multiple of 5 or 10, in the
  numbers that are shown. 1 BC and AD 1 count as round. Like BC / AD, rounding is a way of viewing,
  so it isn't saved or undone, and the Try buttons leave it alone.
- An end is left exact for three reasons, and the table and that row of the copy then say so.
  - It would take a sample past the curve's end. It may land on the last year, and an outermost ring
    that wasn't measured may pass it.
  - Two ranges would touch or overlap. Both of the ends that face each other then stay.
  - A timber's samples and its outermost ring can't all move by the same number of years. That end
    then stays for all of them, though their dates alone are still rounded.
- The copy has a row for each range of each sample, and then of each timber's outermost ring, by the
  timber's number and oldest first. Those last rows are named "Outermost ring", are at ring 0, and
  have no letter or measurement. Their other cells are as for a linked sample, even with no date.
- The Timber column is empty for a sample that isn't linked. The last column, Rounding, is empty for
  Exact, and otherwise begins "Outward to 5 years" or "Outward to 10 years".

### Shaping or pasting a curve

- Only the practice curve can be shaped, and no point of it moves over 500 years. Arrow presses on a
  dot add up, even beyond that, and give the bump of one drag by their total. A run of them ends at
  a press on another dot, a reload, or any other change to the curve.
- A pasted curve has a line for each point, with its calendar year, its radiocarbon age and perhaps
  its error. A row that can't be read is refused by its line number.
- Either every row gives an error, or none does and they're all 0. Otherwise the first row that
  lacks one is refused. An empty cell gives none.
- Blank lines, and comments that begin with # or !, are skipped. So are headings above the first
  row, if no cell is a number and neither of the first two begins with one, other than 14C. A row
  whose year is a spreadsheet's error, such as #N/A or #ЗНАЧ!, is refused.
- A comma-separated row is refused for a thousands separator if its first comma is followed by
  exactly three digits, a comma and a space, as in `10,000, 8,900, 20`.
- The dialog keeps its rows through Escape, but not through Cancel or a reload.

### Keeping work

- A Try button keeps a pasted curve, and asks before it replaces *work*, which is any of these:
  - An age or uncertainty was changed by typing, even if it has been dragged or reloaded since.
    Undoing the entry ends that, and retyping the same number doesn't count.
  - The practice curve has a bend, a timber has a name, or the number of samples isn't three.
  - A sample's name, ring count, timber or measurement isn't the example's, even if it isn't linked.
    But moving the first sample by its handles isn't work while the practice curve is in use.
- Undo goes back to the start of the visit, or to the last edit that another tab made.
- A saved survey that can't be read, or fails the page's checks, gives way to the example, though a
  tab that's already open keeps what it has. Until the next edit, a notice warns that this edit will
  replace it.
- Older saved surveys still open. If one doesn't record timbers, all its samples are in Timber 1. If
  it doesn't record typing, any measurement but the example's counts as typed.

## Limits

- Stet's pages are experimental, and this one has only been tried in Chromium, without a phone's
  on-screen keyboard. It includes no real curve, and hasn't been compared with OxCal or CALIB.
- "Cut off" errs toward warning, but can't catch every case, since nobody knows what lies beyond a
  curve. Taking the older of tied years can split a plateau's date in two.
- **Two dates are treated as independent** unless they're from one timber, so errors that they
  share, such as the curve's, aren't allowed for. They get no gap if either has over 5,000 years
  from its first year with weight to its last, counting both.
- Most timbers keep some exact years when they're rounded. The example's can go to 5, but not to 10.
- A curve's heading isn't checked against "The years are".
- With no error column, a last row that's cut short is accepted. A first row such as
  `c. 3000, c. 2900` is dropped as a heading.
- Thousands separators such as those in `10,000,8,900,20`, `10 000 8 900 20`, `10.000;8.900;20` and
  `950, 1,020, 15` are misread. A saved curve isn't checked again, for these or for missing errors.
- A second pasted curve replaces the first unasked. After "Practice", a Try button also replaces,
  unasked, a first measurement that was dragged on a pasted curve. Undo brings either back until a
  reload, but nothing brings back an unreadable survey once an edit has replaced it.
- Escape doesn't end a drag of the probability's slider.
- Pointing at the measurement's line shows no year.
- Undo leaves a Try button's story showing.
- A negative cal BP year is copied with an apostrophe before it.

## The code

To check it all, run `stet prove --thorough`, and then `stet test --thorough --scripts`.

In site/src, calibration.stet weighs the years, ranges.stet chooses among them, and linking.stet
dates and marks the timbers. comparison.stet and difference.stet compare two dates, and
rounding.stet rounds them. Their claims use the definitions in meaning.stet and ranges.stet, and the
lemmas in proofs/. Keep every spec function, and the plain model in model.tests, apart from the code
that it checks, however alike they look. wording.stet, comparison_text.stet and report.stet put the
answers into words.

The page's state is in bench.stet, viewing.stet and gesture.stet, and its views are in views/. So
that no unfinished entry is lost, draw a field of the survey with `Field` from views/typing.stet,
and anything that is dragged with `Draggable` from views/dragging.stet. Page tests act on the page
through steps.tests, read it through screen.tests, and read its copy through sheet.tests.

The page uses Stet's look, icons, tabs, dialog, toasts, shortcuts, uploads, data_table and undo. It
leaves out four parts that might seem to fit:

- zoomable enlarges a picture, but here zooming has to redraw the axes, and a drag moves the
  measurement.
- range_slider has two free thumbs, but a measurement's edges mirror each other on a vertical axis.
- tooltips belong to an element, but the year's readout follows the pointer.
- menus has a select for options that need markup, but the timbers and the choices are plain text.
