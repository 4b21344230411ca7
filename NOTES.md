# Notes

## Open questions about the spec
- **Does rule 14 cover references for the tube's scatter?** Here it doesn't, since they aren't elements.
  Narrow references can still raise their noise limit, by up to nearly three times. A stiffer
  background around them would let the end of a bright hump pass for more peaks, against rule 6.

## Rules that must always hold
1. No element's strength is ever negative, whatever the references and their tares are.
2. A signal below the noise limit is reported as undetected. The signal is the wall's: the fitted
   counts, less those that the tare adds in the spot's time.
3. Each spot lands in exactly its own grid cell, whichever way the probe was moving.
4. Skipped spots stay blank.
5. Every row comes back once, in wall order: top to bottom, and left to right.
6. Within README.md's limits, a smooth background, under a spot or under a reference, never passes
   for pigment. Nor does an overlapping element or a longer stay.
7. A spot that the references explain poorly is marked.
8. Blank lines, wherever they come, change no reply but for an error's line number.
9. No spot is fitted at a gain outside the limit, and a cell's strengths and mark come from the very
   gain that's reported for it.
10. A poor or refused spot changes no other spot's answers: they're the same as if it had been skipped.
11. Stretching a peak neither adds counts nor loses them, and the search for a gain doesn't turn noise
    into pigment.
12. A tare changes only its own element's lines, and no gain or mark. A tare of 0 changes nothing.
13. Within README.md's limits, adding a true reference whose peaks lie far from the others' doesn't
    turn a good scan poor, or get another reference refused, unless that one was only just distinct.
14. Whether a detector's peaks widen with energy or not, adding references far from an element's peaks
    doesn't make it much harder to detect.
15. On either kind of detector, a peak of the detector's own width that's well above the noise, and
    that no reference explains, makes its spot poor.

## Other rules
- The noise limit's three standard errors are of counting noise alone. They don't allow for a flawed
  reference or a sharp edge in the background. They include the noise in the scanner's own counts,
  which a tare can't take off.
- A spot is poor when some run of channels is off by more than five standard deviations plus 5% of
  its counts above the background. A run has 1, 2, 4, 8, 16, 32 or 64 channels.
- A strength has four significant digits, or more if it's 10,000 or over. It has no exponent.
- A standard error is at least three counts, so nine or fewer from the wall are always `nd`.
- A spot that was refused may be sent again, until a later one is accepted. An accepted spot can't
  be replaced.
- A line ends in LF or CR LF. A last line with neither is dropped without a reply, even if it's `end`.
- Nothing is saved. If a connection ends before `end`, its unfinished row is lost.
- A client may be silent for two hours between lines, but must finish a line within a minute, and
  mustn't leave its replies unread for that long. A line may have 90,368 bytes.
- A reference needs a new name and at least one count. At least 1% of its peaks' shape must be
  unlike the background and the other references.
- The detector's width at each energy is worked out from up to three peaks of each reference. Its
  square follows the straight line, level or rising, that they agree with best. A peak that's over
  10% off the line, as scatter is, doesn't pull it.
  - Unless the peaks show otherwise, the width rises to a 150th of the spectrum at the last channel.
    One that's already wider than that stays level.
  - It's never less than that of the narrowest reference's tallest peak.
- A spot's background is a smooth curve of pieces, which span three of the detector's widths. Below
  the spectrum's middle they keep the length that they have there, up to four widths. A hump or a
  peak with no reference that's much wider than a piece is taken for background, and isn't marked poor.
  - For strengths and gains, a piece under a wider reference's peak spans at least three times what
    that's wider by. At low energies the pieces are shorter, to follow the tube's edge: one spans an
    eighth of the channels below it, down to 0.9 widths of the peak that's there.
  - The mark has a fit of its own, so that those can't hide a peak with no reference. At low energies
    its pieces span a fifth of the channels below them, down to two of the detector's widths.
  - No piece is much shorter than 8 channels, or a 128th of the spectrum.
- In a reference, a peak's tails end where they meet the channels beside it. All that's outside the
  peaks, or under a curve that joins those channels, is background.
  - Among empty channels, or on an exactly flat floor, every count above the floor is kept. For
    that, a fifth of the channels must be empty, and no group of peaks may span more than a third of
    them plus 16. The faintest 64ths of the spectrum count as empty, up to 0.1% of its counts.
  - But not if there's a tube's hump: an unbroken level that holds over 0.5% of the counts, spans an
    eighth of the channels plus 16, and ends at least twice as far from the first channel as it
    starts. It must also span about ten widths of the tallest peak, or 1.25 if that is wider than
    both a twentieth of the channels and half of those below it. A level that runs from the first
    channel and ends within about three widths of a peak is a detector's shelf, and no hump.
  - On any other background, a peak may span a fifth of the channels plus 8, but no more than the
    shortest hump that could start where it does. It must rise above the channels beside it by five
    times their noise and tilt, or up to 25 times if it's wide, and by more than two counts a
    channel. Its ends are put where it stands out the most.
  - If a peak stands 20 standard deviations clear of that background over 1.5 widths, its tails are
    redrawn from there, along a bell curve, for two more widths. A channel that's five deviations
    above the curve keeps its counts.
- A spot settles its own gain unless it's faint and the last good gain explains it about as well as
  any. It's faint if its elements together are less than 20 standard errors from zero.
- Two gains explain a spot about equally well if their chi-squares are within 16, after adding 9 for
  each element that a gain needs. The last good gain itself wins such a tie in a bright spot only if
  it needs other elements and is far apart: by a quarter of the narrowest reference's peak width, at
  the last channel.
- A gain is rounded only when it's printed.
- Counts that a gain moves past either end of the spectrum still count toward a strength. An element
  with less than 1% left inside is `nd`.
- Any word is well formed as a `tare`'s name. One that no reference could have, because it's too long
  or isn't printable UTF-8, is just unknown.
