# Wiggles in a Radiocarbon Date

A web page that shows why one precise radiocarbon measurement can give several separate ranges of
calendar years. It's for teaching, has no server, and is written in Stet, whose pages are
experimental. It has only been tried in Chromium.

    stet run --watch    # serves it at http://127.0.0.1:8080, and needs Node 22.15 or later
    stet release        # writes the site to site/dist

## Using it

- **Drag** the round handle to move the measurement, and a ± handle to change its uncertainty. You
  can also type the numbers, or use the arrow keys (with Shift, ten at a time). Escape cancels a drag.
- **Point** at a year to see its probability, and how far the samples would miss the curve there.
  Or Tab to the likely years, and use the arrow keys, Page Up and Page Down.
- **Link** samples from one timber, each by its count of rings from the outside. The page narrows
  their dates, and dates the outermost ring. There can be twelve samples, in four timbers. Choose a
  sample's timber beside its ring count, and name a timber above its slice.
- **Compare** two timbers or samples under "Which came first?", to see how probable each order is and
  how many years lie between them. **The two dates are treated as independent,** unless they're from
  one timber, whose rings settle it. Errors that they share, such as the curve's, aren't allowed for.
- **Round years** outward to 5 or 10 in "All the dates" and its copy, for a report. The probabilities
  are still those of the exact ranges, and the rest of the page stays exact. Like BC / AD, it's a way
  of viewing: it isn't saved, undone or counted as work, and the Try buttons leave it alone.
- **Shape** the practice curve, which is invented and says so, or **paste** your own: a line for each
  point, with its calendar year, its radiocarbon age and, on every line or none, its error. No real
  curve is included.
- The **Try** buttons set up seven experiments. Your work is kept in the browser, edits can be undone,
  and the dates can be copied for a spreadsheet.

## The rules that it keeps

These must always hold:

- Leaving a field by a click, a tap or a drag keeps a valid entry, just as Enter would, and that same
  click, tap or drag does its own job.
- A timber's dates and warnings depend on its own linked samples, and on no other sample.
- A dated timber is marked "cut off" whenever one of its linked samples is marked so alone.
- Whenever a less probable year lies between two ranges of a sample that is dated by itself, the
  explanation puts that split down to the curve.
- A split is put down to a tie just when every year between the two ranges ties with the last one
  chosen.
- The page never calls a year less probable than one that it ties with.
- Two dates from one timber are always exactly their ring difference apart, with certainty.
- Swapping the two choices swaps older and younger, and changes no number.
- A rounded range contains its exact range, and neither end moves as far as a whole step.
- Rounding changes no probability and no caution, and nothing outside the table and its copy.
- The brief's rules outrank rounding: rounded ranges never touch, and never lose their ring spacing.
  So most timbers with several samples keep some exact years. The example's are at rings 5, 45 and
  110, so their linked dates can be rounded to 5 years, but not to 10.

### Proved

Each year gets a *weight*, which is a whole number for how well it matches. The best year's is a
billion, and the others are rounded in proportion. A year whose weight is 0 is impossible.

Choosing ranges, for any weights:

- Ranges are whole years, and no year in a range is less probable than a year outside. Of two years
  that tie, the younger is never taken without the older.
- The ranges cover the requested probability, and wouldn't if any one of their years were dropped.
- A range's weight is exactly that of its own years, and none of those is impossible.
- No range bridges an excluded year, and two ranges always have one between them.

Dating, for any curve and any samples, before years are rounded:

- A sample alone is dated by its own measurement. A timber is dated by every sample that is linked
  in it, and by no other.
- There is a date unless a measurement is off the curve, or the rings span more years than it has.
- Every year's weight follows the formula in meaning.stet. That's a normal density with the
  laboratory's and the curve's errors combined, multiplied over linked samples. A year that would
  put a sample beyond the curve's end is impossible.
- The best year is the most probable, or the oldest of several that tie, and is in a range.
- No sample's range goes beyond the curve. The outermost ring's may, if it wasn't measured.
- Linked samples keep their exact ring spacing. Each has the outermost ring's date, moved by its
  ring count, with the same probabilities and marks. If that ring has no date, none of them has.
- A date is marked "cut off" or "poor fit" just when the rules under "Doubtful dates" say so. A
  sample's range that reaches the curve's end is always marked "cut off", and so is a dated timber
  that has a sample with that mark alone.
- An outermost ring and its linked samples are marked "later than AD 1950" just when that ring's
  ranges have such a year. No other date gets that mark.
- The count of years in the ranges is right, and so is the count of tied years that were left out.
- A date has one stretch, and another for each two neighboring ranges that have a less probable year
  between them. It has fewer stretches than ranges just when every year between some two neighbors
  ties with the last one chosen. That the explanation follows this is only tested.
- A date has as many cautions as marks, and one more if five or more tied years were left out. That
  they're the right cautions is only tested.

Comparing any two different choices:

- A timber is compared at its outermost ring, and a sample at its linked date if it's linked. There
  are numbers just when both have a date.
- Two from one timber are exactly their ring difference apart, with certainty.
- Any others are treated as independent. Every pair of years, one from each, counts towards "older",
  "the same year" or "younger", by the product of their weights.
- Each gap between those is weighed by just its own pairs, to 15 digits of the total, and its ranges
  are chosen as for years. There is a gap unless either date's possible years stretch over more than
  5,000 years.
- Swapping the two swaps older and younger, and changes no number.

Rounding any of those dates, in BC / AD or in cal BP:

- A rounded range contains its exact range, and keeps its weight. Each end stays, or goes outward to
  the first round year, which is less than a step away. With Exact, none moves.
- Two ranges still have a year between them, and no sample's range goes beyond the curve.
- Linked samples and their outermost ring still have their exact ring spacing.
- A range counts as "left exact" just when one of its ends isn't round.
- An end is only left exact for the three reasons under "Rounding" below. That's proved of the step
  that rounds one date. It's only tested that every date goes through that step, with its own ring
  counts.

Editing a survey, which is the samples, the curves and the settings that are saved with them:

- Editing or removing a sample changes no other sample, and leaves the probability and the curves as
  they were. Only pasting changes a pasted curve, and a Try button keeps it.
- Apart from the Try buttons, only Add brings in a sample. The new one isn't linked, and has the
  selected one's choice of timber.
- A timber keeps its name until it's renamed, or a Try button replaces it.
- A choice in the two menus is cleared once its sample is gone, or its timber has no linked sample.
  No other edit of a sample clears it.
- These count as work, which a Try button is to ask about. That it does ask, and asks about nothing
  else, is only tested.
  - An age or uncertainty that was changed by typing, even if it has been dragged since.
  - More or fewer samples than the example has, a bend in the practice curve, or a timber's name.
  - A sample's name, ring count, timber or measurement that isn't the example's. The exception is
    a dragged measurement of the first sample while the practice curve is in use, even if it was
    dragged on a pasted one.

And besides, a curve has every year from its first point to its last, and BC and AD have no year
zero.

### Where the proofs stop

- They cover the calculations, and not the page around them. It's only tested that what you type or
  drag reaches the survey, that the page dates it with the curve and the probability that you chose,
  and that it shows and copies the answers rightly.
- The rules for editing don't cover Undo, a reload or another tab. Each replaces the whole survey.
- They take the curve's age and error at each year as given, so they say nothing of a misread curve.
- They show that the code follows the formula and the limits in meaning.stet, and not that those are
  good statistics. Nor do they show that a calculation always finishes.

### Only tested

- That the formula is right. The weights of one to twelve samples, on random curves, are compared
  with a plain model in model.tests. The poor-fit limits are compared with the chi-squared
  distribution, and are right to two decimals. No date has been compared with OxCal's or CALIB's.
- That dating never panics, which depends on `exp` and `ln`. It's tried at the limits of what can be
  entered, and in the page with a made-up curve of 101,000 years.
- What the menus offer and in which order, and so which way a tie between gaps goes. Comparisons in
  random surveys are checked against the plain model, and the longest dates are tried for panics.
- That rounding changes no caution and nothing outside the table and its copy, and never panics.
  Rounded ranges in random surveys are checked against the plain model.
- That a curve runs straight between its points.
- Reading a pasted curve. A row that can't be read is refused by its line number.
- All that the page writes, draws and copies, including percentages, cautions and explanations. The
  explanation of several ranges is checked against the plain model, at each age of the practice curve
  at ± 15, and on random curves of plateaus.
- Dragging, the keyboard, Undo and saving, including surveys that an earlier version saved.
- Leaving a field without Enter. Each kind of click, tap and drag is compared in Chromium with the
  same one after Enter. A phone's on-screen keyboard hasn't been tried.

### Checked as it runs

A survey has one to twelve samples with different letters, its numbers and its timbers' names are
within their limits, and a pasted curve's years are in order. A saved survey that breaks one of these
gives way to the example.

## Where the brief was silent

- **Ties.** Of equally probable years the older is taken first, and choosing stops as soon as the
  probability is covered. If that leaves out five or more tied years, the page says so.
- **Off the curve.** A measurement that is over four standard deviations from every year gets no date,
  and nor do the samples linked to it, or linked samples whose rings outspan the curve.
- **Doubtful dates** are shown with a warning: if the curve ends in a range, or at a year that is over
  a twentieth as likely as the best, or if the best fit fails a chi-squared test at 5%. For a timber,
  the curve ends as soon as one of its samples reaches the end.

  A timber is also marked "cut off" if any of its linked samples is marked so alone, which changes no
  year and no probability. That errs toward warning, and can't catch every case, since nobody knows
  what lies beyond a curve. With several samples, a timber's caution for either reason says that a
  linked sample may lie beyond the curve's end, and that those years weren't tried.
- **Explanations.** Linking is only said to narrow a date that it shortens with a good fit. With a
  poor fit, the page says that the range is a compromise, and isn't a better date. A steep curve is
  said to tighten a date, however many years that still has. A single range isn't said to hold all
  the best matches if a tie left out another stretch.
- **Several ranges,** of a sample that isn't linked with others. The curve separates two neighbors if
  any year between them is less probable than the last year chosen. Otherwise a tie alone does, and
  they count as one *stretch*. With two or more stretches, the page says how many, and that less
  probable years lie between them, though not that all of those years are. If a tie alone separates
  any two neighbors, it then says so, even of too few years for a caution. Otherwise this explanation
  mentions no tie.
- **An outermost ring later than AD 1950** changes no year and no probability. If any year in its
  ranges is that late, the page says so, and to check the ring counts. That's shown wherever those
  ranges are written, and among each linked sample's cautions, on the page and in the copy.
- **Lines that aren't rows.** In a pasted curve, blank lines and comments that begin with # or ! are
  skipped. So are headings above the first row, if no cell is a number and neither of the first two
  begins with one, other than 14C. A row whose year is a spreadsheet's error, such as #N/A or #ЗНАЧ!,
  isn't a comment, and is refused.
- **Missing errors.** Either every row of a pasted curve gives an error, or none does and they're all
  0. Otherwise it's refused at the first line that lacks one. An empty cell gives none.
- **Thousands separators.** A comma-separated row is refused if its first comma is followed at once
  by exactly three digits, a comma and a space, as in `10,000, 8,900, 20`. That's the only check.
  Without the spaces, as in `10,000,8,900,20`, such a row may still be misread, and so may one that
  has the separator only in its age, as in `950, 1,020, 15`. Curves that were already saved aren't
  checked again, for this or for missing errors.
- **Typed results.** An age or uncertainty that was changed in its field is work, so a Try button
  asks. That lasts through drags and reloads, until the entry is undone or a Try button replaces it.
  Moving sample A by its handles on the practice curve isn't work, and nor is retyping the number
  that a field already has. In a survey that was saved before typing was recorded, any measurement
  but the example's counts as typed.
- **Unfinished entries.** What's being typed for a sample is kept if the page is reloaded or closed.
  A drag applies it as it begins, and a click as it's let go, each as its own step of Undo.
  The paste dialog keeps its rows through Escape, but not through Cancel or a reload.
- **A saved survey that can't be read** gives way to the example, though a tab that's already open
  keeps what it has. The page says that it couldn't be read, and that the next edit will replace it.
  The notice goes at that edit.
- **The copy** has a row for each range of each sample. It ends with a row for each range of each
  timber's outermost ring, by the timber's number and then oldest first. Those are named "Outermost
  ring", are at ring 0, and have no letter or measurement. Their other cells are as for a linked
  sample, even with no date. The Timber column is empty for an unlinked sample. The last, Rounding,
  is empty for Exact, and otherwise begins "Outward to 5 years" or "Outward to 10 years" in every row.
- **Rounding** takes each end outward to the next multiple of the step, in the numbers that are
  shown. 1 BC and AD 1 count as round, and an end that's round stays. An end is left exact if:
  - It would take a sample past the curve's end. It may land on the curve's last year, which adds
    no caution, and an outermost ring that wasn't measured may pass it.
  - Two ranges would touch or overlap. Both of the ends that face each other then stay.
  - A timber's samples and its outermost ring wouldn't all move by the same number of years, or one
    of them can't move. That end then stays for all of them. Their dates alone are still rounded.

  The table says so if it shows such an end, and so does each row of the copy that has one.
- **Timbers.** A timber is in use while a sample is linked in it, and only then has a slice, with the
  field for its name. The name, of up to 60 characters, is kept while it's empty. A name is work, and
  so is a choice other than Timber 1, even if nothing is linked. A new sample takes the selected
  one's choice, and a survey that was saved before there were several has everything in Timber 1.
- **The two menus** list the timbers in use by number, and then the samples as their tabs do. The
  choices are saved and can be undone, but aren't work. One is cleared when its sample is removed or
  its timber is emptied, and by every Try button but "Which came first?".
- **The order** uses every year that has weight. Unless the rings settle it, a probability that would
  round to 0% or 100% is written "<0.1%" or ">99.9%", and so is one of the gap's.
- **The gap** is chosen in whole years, from most probable downward, and its ranges are listed from
  younger to older. One that ends at the same year reads "0–5 years older". The drawing has older on
  the left, as the chart does. Of gaps that tie, the first taken is the one most in favor of the
  choice that's higher in the menus being older. Independent dates get no gap if either has over
  5,000 years from its first year with weight to its last, counting both.
- **A comparison with an undated choice** says which and why, and has no numbers, even within one
  timber. The other choice's cautions are still repeated.
- **Arrow presses on a dot** of the practice curve add up, and give the bump of one drag by their
  total. As in a drag, no point moves over 500 years, though presses beyond that still count. A run
  ends at a press on another dot, a reload, or any other change to the curve.
- **Undo** goes back to the start of the visit, or to the last edit that another tab made.
- **One pasted curve** is kept. A second replaces it unasked, though Undo brings it back until a
  reload.
- The probability can be from 0.1% to 99.9%. A pasted curve can't be shaped.

## The code

In site/src, calibration.stet weighs the years, ranges.stet chooses among them, and linking.stet dates
the timbers. comparison.stet compares two dates, and difference.stet does its sums. rounding.stet
rounds ranges for a report. Their claims use the definitions in meaning.stet, and the lemmas in
proofs/. Keep meaning.stet and model.tests apart from the code that they check, however alike they
look.

The page's state is in bench.stet, viewing.stet and gesture.stet, and its views are in views/. There,
typing.stet applies an entry that a press leaves, and its selectors have to match any new kind of
control. To check it all, run `stet prove --thorough`, and then `stet test --thorough --scripts`.

It uses Stet's look, icons, tabs, dialog, toasts, shortcuts, uploads, data_table and undo. It leaves
out four parts that might seem to fit:

- zoomable enlarges a picture, but here zooming has to redraw the axes, and a drag moves the
  measurement.
- range_slider has two free thumbs, but a measurement's edges mirror each other on a vertical axis.
- tooltips belong to an element, but the year's readout follows the pointer.
- menus has a select for options that need markup, but the timbers and the choices are plain text.
