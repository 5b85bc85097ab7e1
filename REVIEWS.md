# Reviews

## 2027-01-09, of b20c2b9

I tried the built page in Chromium, with mouse, keyboard and touch, in windows 320 to 1280 wide.

- 150 random surveys against a separate model: the copy's ranges and percentages, in both ways of
  counting years and at each rounding, and one comparison in each. All agreed.
- The ticket's ranges in cases 1 to 5, and the Try buttons' figures. Those were right.
- A made-up curve of IntCal's size, with twelve linked samples. An edit took under half a second.
- Leaving a half-finished entry in many ways, bad numbers, odd names, odd curves and files, two tabs,
  and replacing work and getting it back.

### Bugs

1. **A typed entry is lost when the mouse takes another sample's pin.** Press "Count the rings". Type
   2400 in A's age, and without pressing Enter, click or drag pin C on the timber.
   - Right: A is 2400 ± 15, and after a click the outermost ring is "422–407 BC (poor fit)". The entry
     is kept if one clicks C's tab or lane instead, touches the pin, or even reloads.
   - Seen: A is still 2290, and the outermost ring is 444–424 BC. Nothing says so, and the form now
     shows C, so the student goes on with dates from the old number. The entry isn't in Undo. A's
     name, uncertainty and ring count are lost in the same way. A page test shows it too, with
     `tab.type("Age, years BP", "2400")` and then `tab.click("Ring of sample C")`.

2. **The first mouse drag after typing does nothing.** On a fresh page, type 30 in the uncertainty,
   and without pressing Enter, drag the round handle up.
   - Right: the uncertainty is 30 and the age follows the pointer, as README.md says of a drag, and as
     it does with a finger.
   - Seen: the uncertainty is 30, but the age stays at 2290 for the whole drag. A second drag works.
     The same goes for a dot of the practice curve, for the selected sample's own pin, and for a pin
     after typing a timber's name.

3. **Ranges that a tie has split get a false explanation.** Paste a curve with a plateau, as the four
   rows `2000,2000`, `2300,2300`, `2500,2300` and `2800,2600`. Leave A at 2290 ± 15, and ask for 68.3%.
   It has 551–405 BC and 350–332 BC, as the rule for ties says.
   - Right: nothing calls the years between them less probable. They lie on the same plateau as
     551–405 BC, and have just the same probability.
   - Seen: "The curve matches this measurement best in 2 stretches … The years between are less
     probable, so they're left out." The caution just above says that 55 years that were left out
     "are just as probable". Why ranges split is what the page is there to teach.

### For the owner to decide

README.md allows each of these, but they could hurt a student.

- **Thousands separators can give a wrong date with no warning.** The rows `1100, 1,180, 15`,
  `1000, 1,120, 15`, `950, 1,020, 15`, `900, 985, 15`, `850, 940, 15` and `800, 880, 15` are accepted,
  with the first three ages read as 1. Then 985 ± 15 is AD 1048–1095, where it should be AD 999–1092.
  `10,000,8,900,20`, `10 000 8 900 20` and `10.000;8.900;20` are all read as the year 10.
- **Other damage to a curve passes too.** With no error column, a last row that's cut short, such as
  `3000,29`, is a point. A first row such as `c. 3000, c. 2900` is dropped as a heading.
- **Linked dates often can't be rounded at all,** which is README.md's open question. That's so even
  with one sample. Link only A, and choose 10: its row has 540–500 BC alone, but 533–505 BC linked.
  The copy has only the second, so the student is back to rounding by hand.
- **Taking the older of tied years can split a plateau's date.** In bug 3, the years that are left out
  are those nearest the best match, and one stretch of the curve becomes two ranges.
- **Old dates get no gap.** On `20000,20000,100` and `55000,55000,100`, 30000 ± 400 has a range of
  1,646 years, but its tails count towards the limit of 5,000. With ± 350 there's a gap.
- **Work can be replaced unasked.** A second pasted curve takes the first one's place, for good after
  a reload. If a saved survey can't be read, even a Try button replaces it, and the page offers no way
  to get it back.

README.md doesn't mention that a negative cal BP year is copied with an apostrophe, as `'-4 cal BP`.

## 2027-01-09, of f4ac63c

A second look at the same code, in Chromium, where the first review didn't go. Its bugs aren't
repeated here.

- 2,300 random steps of editing, dragging, linking, comparing, sorting, Undo and Redo. After every
  25, the fields, the dates and the comparison were just what a reload gave.
- Buttons and sliders straight after typing, Escape and Ctrl+Z with the focus in various places, and
  Try buttons after a change of curve.
- A pasted curve of 55,001 rows, which took 2.5 seconds to paste, and a comparison of two dates of
  ± 350 near 30000 BP. An edit took under half a second with either.
- The table in windows 320 to 1500 wide, long names, twelve samples, and dark mode.

### Bugs

1. **Copy can miss the first click after typing, which leaves the old dates to be pasted.** In a
   window of 1280 × 800, press "Which came first?", and then "Copy for a spreadsheet". Type 2600 in
   A's age. Without pressing Enter, scroll down until that button is just in view, and click it.
   - Right: the copy has A as 2600 ± 15 and 813–791 BC, as the table now does.
   - Seen: the button jumps from under the pointer, and nothing is copied. The clipboard still has A
     as 2290 and 533–505 BC, so a student who corrects a number and copies again pastes the old
     dates. The only sign is that "Copied" doesn't appear. A second click works.
   - It depends on how far the page is scrolled: at the very bottom, the click worked. It also
     happens at 1920 × 950, and by touch at 390 × 800. There it happens to "Copy the comparison"
     too, and to the spreadsheet's button on a fresh page, with nothing compared.

2. **A Try button replaces, unasked, a measurement that was set on a pasted curve.** Paste the rows
   `2000,2000` and `5000,4500`. Move A to 2340 by its round handle, as with five presses of Shift+Up.
   Press "Practice", and then "Three answers".
   - Right: it asks first, as it does if "Practice" isn't pressed. README.md says under "Proved" that
     such a measurement is work, except for "dragging the first sample's measurement on the practice
     curve". This one was never moved there.
   - Seen: nothing asks, and A is 2290 again, on either curve. Undo brings 2340 back, but only until
     a reload.

### For the owner to decide

README.md allows each of these, or is silent, but they could hurt or mislead a student.

- **The curve's end can remove a whole range from a timber, with no "cut off" warning.** On a fresh
  page, link A. Set B to 2750 ± 30 at ring 425, and link it. A is now just 454–428 BC, with 95.7% and
  no caution, and the page says that the other years don't put both samples near the curve. But they
  were never tried, since B would be older than the curve. On the same curve with one more row,
  `2950,2840,12`, A has 531–503 BC too, with 33.7%. The warning looks only at the last year that can
  be judged, which here lies between two ranges.
- **A curve's heading isn't checked against "The years are".** Under `cal BC,14C age,error`, the rows
  `800,2600,15`, `600,2480,15`, `400,2330,15` and `200,2150,15` are read as cal BP, and date A to
  AD 1546–1642. With the years negative and the menu left alone, A is AD 2258–2354, with no caution.
  The only hint is the span in the dialog's green message.
- **Escape doesn't end a drag of the probability's slider,** as it does a handle's. The value goes
  back to 95.4%, but one more pixel of movement before letting go takes it away again, and it's kept.
- **Pointing shows no year on the measurement's line,** or within 6 pixels of it, since the line can
  be dragged. That's where the curve matches, and where "Count the rings" draws A.
- **Undo leaves a Try button's story behind.** After "A lucky sample" and Undo, it still says that the
  measurement "gives just 23 years", beside three ranges of 90 years in all.
