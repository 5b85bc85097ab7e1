# Wiggles in a Radiocarbon Date

A web page that shows why one precise radiocarbon measurement can give several separate ranges of
calendar years. It's for teaching, has no server, and is written in Stet, whose pages are
experimental. It has only been tried in Chromium.

    stet run --watch    # serves it at http://127.0.0.1:8080, and needs Node 22.15 or later
    stet release        # writes the site to site/dist

## Using it

- **Drag** the round handle to move the measurement, and a ± handle to change its uncertainty. You
  can also type the numbers, or use the arrow keys (with Shift, ten at a time). Escape cancels a drag.
- **Point** at a year to see its probability, and how far the samples would miss the curve there.
- **Link** samples from one timber, each by its count of rings from the outside. The page narrows
  their dates, and dates the outermost ring. There can be eight samples, and one timber.
- **Shape** the practice curve, which is invented and says so, or **paste** your own: a line for each
  point, with its calendar year, its radiocarbon age and, optionally, its error. No real curve is
  included.
- The **Try** buttons set up six experiments. Your work is kept in the browser, edits can be undone,
  and the dates can be copied for a spreadsheet.

## The rules that it keeps

Each year gets a whole-number weight for how well it matches. These are **proved**, for any weights:

- Ranges are whole years, and no year in a range is less probable than a year outside. So no range
  bridges an excluded year.
- The ranges cover the requested probability, and wouldn't if any one of their years were dropped.
- A range's probability is exactly that of its own years, and none of those is impossible.
- Two ranges always have an excluded year between them.

These are proved too:

- Linked samples keep their exact ring spacing. Their weights, their best years and both ends of every
  range differ by just their ring counts, and so do the outermost ring's. Either all have a date or
  none has.
- A year is numbered BC or AD with no year zero.

The proofs are about calls that return. They don't say that a sample gets a date, or that its
weights are right. Those, and everything below, are **only tested**:

- The weights: a normal density with the laboratory's and the curve's errors combined, multiplied
  over linked samples. The best year gets a billion, and the others are rounded beside it. A curve
  runs straight between its points.
- Reading a pasted curve. A row that can't be read is refused by its line number. The largest curve
  tried is a made-up one of IntCal's size, and no date has been compared with OxCal's or CALIB's.
- All that the page writes and draws, and dragging, Undo and saving.

## Where the brief was silent

- **Ties.** Of equally probable years the older is taken first, and choosing stops as soon as the
  probability is covered. If that leaves out five or more tied years, the page says so.
- **Off the curve.** A measurement that is over four standard deviations from every year gets no date,
  and nor do the samples linked to it, or linked samples whose rings outspan the curve.
- **Doubtful dates** are shown with a warning: if the curve ends while a year is still over a twentieth
  as likely as the best, or if the best fit fails a chi-squared test at 5%.
- The probability can be from 0.1% to 99.9%. A pasted curve can't be shaped.

## The code

In site/src, ranges.stet and linking.stet have the proved rules, and calibration.stet the weights.
The page's state is in bench.stet, viewing.stet and gesture.stet, and its views are in views/. To
check it all, run `stet prove --thorough`, and then `stet test --thorough --scripts`.

It uses Stet's look, icons, tabs, dialog, toasts, shortcuts, uploads, data_table and undo. It leaves
out three parts that might seem to fit:

- zoomable enlarges a picture, but here zooming has to redraw the axes, and a drag moves the
  measurement.
- range_slider has two free thumbs, but a measurement's edges mirror each other on a vertical axis.
- tooltips belong to an element, but the year's readout follows the pointer.
