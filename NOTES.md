# Notes

## Rules that must always hold
1. No element's strength is ever negative, whatever the references and their tares are.
2. A signal below the noise limit is reported as undetected. The signal is the wall's: the fitted
   counts, less those that the tare adds in the spot's time.
3. Each spot lands in exactly its own grid cell, whichever way the probe was moving.
4. Skipped spots stay blank.
5. Every row comes back once, in wall order: top to bottom, and left to right.
6. Within README.md's limits, a smooth background, under a spot or under a reference, never passes
   for pigment. Nor does an overlapping element or a longer stay.
7. A spot that the references explain poorly is marked. That includes one with a peak of the
   detector's own width that's well above the noise and that no reference explains, whether the
   detector's peaks widen with energy or not.
8. Blank lines, wherever they come, change no reply but for an error's line number.
9. No spot is fitted at a gain outside the limit, and a cell's strengths and mark come from the very
   gain that's reported for it.
10. A poor or refused spot changes no other spot's answers: they're the same as if it had been skipped.
11. Stretching a peak neither adds counts nor loses them, and the search for a gain doesn't turn noise
    into pigment.
12. A tare changes only its own element's lines, and no gain or mark.
13. Within README.md's limits, adding a true reference whose peaks lie far from the others' doesn't
    turn a good scan poor, or get another reference refused, unless that one was only just distinct.
    Nor does it make an element much harder to detect, whether the detector's peaks widen with energy
    or not. That last part doesn't cover references for the tube's scatter, which isn't an element.

## Other rules
### Readings and marks
- The noise limit's three standard errors are of counting noise alone. They don't allow for a flawed
  reference or a sharp edge in the background.
- A standard error is at least three counts, so nine or fewer from the wall are always `nd`.
- A strength has four significant digits, or more if it's 10,000 or over. It has no exponent.
- A spot is poor when some run of channels is off by more than five standard deviations plus 5% of
  its counts above the background. A run has 1, 2, 4, 8, 16, 32 or 64 channels.
- A peak with no reference is taken for background, and isn't marked, if it's much wider than three
  of the detector's own peaks, than 8 channels and than a 128th of the spectrum.

### Connections
- A line ends in LF or CR LF. A last line with neither is dropped without a reply, even if it's `end`.
- Nothing is saved.
- Any word is well formed as a `tare`'s name. One that no reference could have, because it's too long
  or isn't printable UTF-8, is just unknown.

### References
- A reference needs a new name and at least one count. At least 1% of its peaks' shape must be
  unlike the background and the other references.
- A reference is clean if it stands among empty channels, or on an exactly flat floor, and has no
  tube's hump. Every count above the floor is then kept. For that, a fifth of the channels must be
  empty, and no group of peaks may span more than a third of them plus 16. The faintest 64ths of the
  spectrum count as empty, up to 0.1% of its counts.
- A tube's hump is an unbroken level that holds over 0.5% of the counts, and is as long as README.md's
  limits ask. In place of ten widths of the tallest peak, 1.25 will do if that is wider than both a
  twentieth of the channels and half of those below it. A level that runs from the first channel and
  ends within about three widths of a peak is a detector's shelf, and no hump.
- In a reference that isn't clean, all that's outside the peaks, or under a curve that joins the
  channels beside them, is background. A peak may span a fifth of the channels plus 8, but no more
  than the shortest hump that could start where it does. It must rise above the channels beside it by
  five times their noise and tilt, or up to 25 times if it's wide, and by more than two counts a channel.

### Drift
- A spot settles its own gain unless it's faint and the last good gain explains it about as well as
  any. It's faint if its elements together are less than 20 standard errors from zero.
- Two gains explain a spot about equally well if their chi-squares are within 16, after adding 9 for
  each element that a gain needs. The last good gain itself wins such a tie in a bright spot only if
  it needs other elements and is far apart: by a quarter of the narrowest reference's peak width, at
  the last channel.
- A gain is rounded only when it's printed.
- Counts that a gain moves past either end of the spectrum still count toward a strength. An element
  with less than 1% left inside is `nd`.
