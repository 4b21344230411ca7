# Element maps from spectra

This server shows conservators which elements are where in a fresco. A scanner sweeps its probe over
the wall, and at each spot it records a *spectrum*, which is a count of X-rays for each energy *channel*.
You send the server a *reference* spectrum for each element that you're looking for, and then the
spots, over TCP. It removes each spot's background, fits the rest as a blend of the references, and
divides by the time spent there. Each row of the map comes back, in wall order, as soon as the probe
has passed it.

It has only been tried on simulated spectra, and never on a real scanner's.

Start with [the example](#run-it), and read [the advice](#getting-good-maps) before a real scan. After
those come [the protocol](#protocol), [what's proved](#whats-proved-and-whats-only-tested) and
[the limits](#limits).

## Run it
Build the server and start it:
```sh
stet build
tmp/main --listen 127.0.0.1:8090
```
In another bash, scan a wall of 3 by 2 spots for lead and arsenic, whose first peaks coincide:
```bash
exec 3<>/dev/tcp/127.0.0.1/8090
cat >&3 <<END
reference Pb  0  0  1   2   1  0  0  0  0  1   2   1  0   0  0  0
reference As  0  0  2   4   2  0  0  0  0  0   0   0  0   0  0  0
scan 3 2 left
spot 0 1     20 20 120 220 120 20 20 20 20 120 220 120 20 20 20 20
spot 1 2     40 40 240 440 240 40 40 40 40 240 440 240 40 40 40 40
spot 2 1     20 20 320 620 320 20 20 20 20 120 220 120 20 20 20 20
spot 3 1     20 20 220 420 220 20 20 20 20  20  20  20 20 20 20 20
spot 4 1     20 20  20  20  20 20 20 20 20  20  20  20 20 900 20 20
end
END
sed '/^done/q' <&3
```
It prints each element's strength at each spot, and how well the references fit there:
```
ok
ok
ok
row 0 Pb 800.0 800.0 800.0
row 0 As nd nd 800.0
fit 0 good good good
row 1 Pb - nd nd
row 1 As - nd 800.0
fit 1 - poor good
done
```
A strength is in counts per second, and `nd` means not detected. Spot 1 has twice the counts of spot 0
in twice the time, so it's as strong. The probe turned after spot 2, so spot 3 is on the right. Spot 4
has a peak that no reference explains, and spot 5 was skipped.

## Getting good maps
- Don't trust the strengths of a spot that's marked `poor`.
- Give every sharp peak a reference, including the tube's own scattered lines, and leave out channels
  that hold electronic noise. Otherwise every spot is marked poor.
- Include a light element and a heavy one, such as calcium and lead. The server works out from the
  references how the detector's peaks widen with energy.
- Send a reference's counts as they were measured, less the scanner's and the tube's lines. The server
  removes a smooth background from under it.
- Give a reference more counts than its element has at any spot. If it's on a background, give it ten
  times as many, with no more under its peaks than in them. So spots of 500,000 counts of iron need
  5,000,000.
- If bare wall is `poor`, or shows sulfur, potassium or calcium that isn't there, the tube's background
  may be too bright. Use shorter spots, or leave out the low channels where that background begins.

### Take off the scanner's own signal
The scanner's metal parts glow in the beam. If its collimator adds 300 counts a second to iron's peaks,
send this after `reference Fe …` and before `scan`:
```
tare Fe 300
```
A spot that read `2300` then reads `2000`. The name must be spelled just as its reference's was. Each
reference's tare starts at 0, and holds until another replaces it. The rate is taken as exact, so
measure it with the references that you scan with.

### Take the scanner's lines out of your references
A spectrum can't say whose a peak is, so **every peak in a reference counts as that element's.** Take
the scanner's and the tube's lines out of each reference before you send it:
1. Run the scanner on a blank, with no pigment. Its peaks are the scanner's and the tube's lines.
2. Find the channels within two peak widths of each line, and join any stretches that nearly touch.
   For iron's two lines, 0.156 keV wide on 2,048 channels over 40 keV, that's 311 to 377, from 0.
3. In the reference, bridge each stretch: replace its counts with a straight line, from the mean of
   the five channels before it to the mean of the five after it. Round to whole counts.

If a stretch overlaps the element's own peaks, as iron's does cobalt's, bridge it in the blank instead.
Subtract what that took off the blank from the reference, scaled to the same live time, and raise any
negative count to 0. Leave iron's lines in iron's own reference, and the tube's in theirs.

### Follow the detector's drift
As a detector warms or cools, its peaks slide away from the references'. A spot's gain is how far its
spectrum is stretched: at 1.005, every peak lies 0.5% further from zero energy. To have each spot
fitted at its own gain, send this before `scan`:
```
drift 2 50
```
The first number is how many percent the gain may be from 1. With 0, as on a new connection, following
is off. The second is how many low channels you left out of every spectrum, and is 0 if absent.

Each row then has a line `gain ROW …` just before `fit`, with each cell's gain to four decimals:
```
row 1 Pb 400.0 nd -
gain 1 0.9990 1.0010 -
fit 1 good good -
```
A faint spot takes the gain of the scan's last good spot, or 1 if there's none, unless another
explains it clearly better. Where gains far apart do about equally well, the nearest to that one
wins. NOTES.md has the numbers. So start a scan on a bright spot, and allow no more drift than you need.

## Protocol
Each command is a line of words. There's no sign-in or encryption, so listen only on the lab's own
network. Keep reading replies while you send.

| Command | Meaning | Reply |
|-|-|-|
| `reference NAME COUNTS…` | Adds an element's spectrum, for all later scans on this connection. Only the shape of its peaks matters. | `ok` |
| `tare NAME RATE` | Takes the scanner's own signal off an element, in all later scans on this connection. It can't come during a scan. | `ok` |
| `drift PERCENT`, `drift PERCENT CUT` | Follows the detector's drift in all later scans on this connection. It can't come during a scan. | `ok` |
| `scan COLUMNS ROWS SIDE` | Opens a scan that starts at the top `left` or `right` corner, and turns at the end of each row. | `ok` |
| `spot NUMBER SECONDS COUNTS…` | Gives one spot's spectrum and live time. Spots are numbered from 0 along the probe's path, and must rise. Leave a number out to skip it. | Any rows that are now complete |
| `end` | Closes the scan. Spots that haven't come are skipped. | The remaining rows, then `done` |

A row is a line `row ROW NAME …` for each reference, and then a line `fit ROW …`. Rows count from 0
at the top, and each line has a word for each cell, from left to right:

| Word | Meaning |
|-|-|
| a number | The element's strength: the counts per second in its peaks, less its tare |
| `nd` | Not detected: its counts, less the scanner's own, are at most three standard errors |
| `good`, `poor` | How well the references explain the spot. Don't trust a poor spot's strengths. |
| `-` | The spot was skipped |

A refused line gets `error LINE CODE: explanation`. A refused spot stays blank and its scan goes
on, but any other error closes the connection. When the server hangs up for reasons of its own, it
says `bye` and `full`, `idle`, `too_long` or `shutting_down`.

A line with no words is ignored. It gets no reply, but counts in the line numbers of later errors.

## What's proved, and what's only tested
### Proved
These rules start from the parsed commands, and from the counts and errors that the fit
returns. That those match what's on the wall is only tested.

Readings and marks:
- An element's signal is its fitted counts, less what its own tare adds in the spot's time. It's
  undetected just when that signal is at most three standard errors.
- Otherwise its strength is the signal divided by the spot's time, and is positive.
- A tare changes no other element's readings, no gain and no mark. A tare of 0 changes nothing.
- A spot is poor just when one of its runs of channels is further from the fit than NOTES.md allows.
  That rounding in the runs' sums is harmless is only tested.

References and settings:
- Between scans, a valid reference is added after the earlier ones, with a tare of 0. `tare` replaces
  just the named one's tare, and `drift` replaces the limit and the cut. Nothing else changes these.
- If the fit accepts the references, `scan` opens an empty scan on the grid that was asked for, with
  the latest tares and drift.
- A line with no words leaves the connection open, and changes nothing but the count of lines.

Spots and rows:
- Cells follow the probe's back-and-forth path from its corner, and each spot has exactly one.
- A spot is accepted just when it has the references' channels, is on the grid and is ahead of the
  last one. It then fills its own cell and no other. A refused spot leaves the scan open and
  unchanged, so it may be sent again.
- A row has a line for each reference, under that reference's name, then a line of gains just when
  drift is followed, and then a line of marks. Each word is from its own cell's spot, or is `-` if that
  spot was never accepted.
- While the connection lasts, every row is sent once, in order, as soon as the probe has passed it.
  Only `end` brings `done`, and only after the last row. If the connection closes before then, the
  unfinished row is lost.

Drift:
- No spot is fitted at a gain outside the limit. A cell's strengths and mark come from the fit at the
  gain that's reported for it.
- Earlier spots affect a cell only through the last good spot's gain. That starts at 1 in each scan,
  and a poor or refused spot doesn't change it.

### Checked on every spot
The server checks that the fitted counts are finite and not negative, and that their errors are finite.

### Only tested
The tests use simulated spectra with counting noise. "Drawn" means drawn at random.
- The fit isn't proved. That covers which references it accepts, removing the background, separating
  overlaps, keeping the references' order, and the size of the errors. It's compared with the truth for
  drawn blends of up to 10 elements, with drawn backgrounds and peak widths, on 16 to 8,192 channels,
  from very bright spots to nearly empty ones.
- A tube's edge doesn't pass for pigment within the limits below, for drawn tubes and peak widths. A
  faint peak with no reference is still marked there.
- A spot is poor when a bright edge has made its strengths wrong. The test allows 1 in 100 such spots
  to go unmarked.
- Adding references far from the others spoils no scan, for drawn peaks 0.1 to 2 keV wide.
- The server works out how a detector's peaks widen. On drawn detectors of 2,048 channels, whose peaks
  widen or don't, far references raise an element's noise limit by less than 30%. A peak of 12 standard
  deviations, above 4.5 keV and clear of the references' peaks, makes its spot poor.
- A reference's background is removed, and a clean reference is left as it is. Strengths are compared
  with the truth for narrow, crowded and wide peaks on drawn backgrounds, on 128 to 8,192 channels.
  Tubes of 10 to 25 kV are drawn on 2,048 channels alone. The test allows 1 in 100 references that
  are all background to be accepted.
- References on a background, with ten times a spot's counts, leave it `good` and add no other
  element. The test allows 1 in 20 spots to miss either, and all its peaks are bell curves.
- Stretching a peak keeps its counts. The chosen gain is the true one, ties and faint spots follow the
  rule, and the search doesn't turn noise into pigment. Scans whose gain creeps or jumps are compared
  with the truth, mostly on one detector of 2,048 channels.
- The noise in the scanner's own counts rarely passes for pigment once they're tared, with or without
  drift. That's tried for iron, on one detector of 2,048 channels.
- The steps above take the scanner's iron and a tube's line out of a reference.
- A strength from 10⁻⁴ to 10³⁰ is printed to four digits, and `nd`, `good` and `poor` are spelled so.
- Commands are parsed and answered as above, and the lines reach the client with nothing added. Drawn
  conversations are compared with a model, and fixed ones run over the network. So do drawn ones with
  blank lines and without, whose replies may differ only in an error's line number.

To check all of this, run `stet prove --thorough` and `stet test --thorough --scripts`.

## Limits
A peak's width is at half its height. The figures in keV are for 2,048 channels over 40 keV.

### Sizes and times
| What | Limit |
|-|-|
| References | 64, with names of up to 64 bytes |
| Channels | 16 to 8,192, and the same for all spectra on a connection |
| A count | A whole number below 2³² |
| A grid | 10,000 columns and 10,000 rows |
| A spot's time | A microsecond to an hour |
| A tare | 0 to 1,000,000 counts a second |
| Drift | 0 to 2 percent, with a cut of 0 to 8,192 channels |
| A line | 90,368 bytes |
| Silence between lines | Two hours |
| Finishing a line, or leaving replies unread | A minute |

A spot takes about 1 ms with 12 references of 2,048 channels, and 40 to 50 ms at the largest size, even
with all 64 elements in it. At that size, `scan` can take most of a second to find the references' peaks.

While drift is followed, a spot takes 2 to 3 ms with 15 references of 2,048 channels. At the largest
size it takes about 0.1 s with a few elements in it, and 0.25 to 0.35 s with all 64. A poor one can
take half a second, and about a second at worst.

### Faults that aren't marked
- A faint element with no reference can read as one that overlaps it, in `good` spots. Faint lead can
  read as arsenic, for example.
- A spectrum of all zeros, as from a closed shutter, reads `nd` in a `good` spot, just like bare wall.
- Where a tare leaves only noise, or less than nothing, a spot reads `nd`. So a tare that's too high
  hides its element in `good` spots. If it's too low, the rest passes for pigment in long spots. Nor can
  a tare take the noise off, so it takes more iron to be detected than on a scanner that adds none.
- If a calcium reference has the scanner's iron in it, the fit gives calcium some of a spot's iron, and
  the tare then takes the scanner's iron off again. Say that it has 300,000 counts of iron to 20,000,000
  of calcium. Beside 20,000 of calcium, a wall's 2,000 of iron reads about 1,700, and its 250 reads `nd`,
  in `good` spots. A tube's line in a reference adds to that element's strength in the same way.
- A bright element whose reference is off by a percent or two can pass for a trace of one that
  overlaps it. Counting noise in the reference is such a flaw.
- Two references that are only just distinct can both be `nd` in a `good` spot, where one of them is
  plainly there.

### References
`scan` is refused if a reference has nothing above its background, or can't be told from a spot's
background or a blend of the others.

A reference's background is removed by the rule in NOTES.md. With 200,000 counts in its peaks and up
to as many under them, that moves a strength by less than 5%, and usually by less than 1%. But a
spectrum can't settle where a tail ends, so the rule has limits:
- A hump is taken for a peak, and counts toward the strength, unless it spans an eighth of the
  channels plus 16, spans ten peak widths, and ends at twice the energy where it starts. A tube at
  10 kV is safe with peaks up to 0.35 keV wide. But at 5 kV, 200,000 counts of calcium on as many of
  background double its strength, in `good` spots. With only a few dozen channels, any tube's hump can
  be that narrow.
- Clean peaks that merge over as wide a stretch are treated as if they had a background.
- Leaving out empty channels can spoil a clean reference. With barium's peaks 0.25 keV wide and only
  3 to 8 keV kept, it reads about a quarter low.
- A detector's shelf, which is the low floor that runs from a peak down to zero energy, counts toward
  a strength or not by how many channels it spans. A shelf of 15% makes 50,000 counts of iron read
  about 57,500, but they read 50,000 if the 2,048 channels cover only 20 keV.
- On a background, a peak or a crowd of them is partly or wholly lost if it spans more than a
  fifth of the channels (an eighth at low energies), runs off the spectrum's end or is barely above
  the noise. The strength then reads low, and bright spots may be marked poor.
- Crowded or very wide peaks on the hump's steep shoulder, like barium's, can be off by 15%. The
  tube's scatter on a heavily filtered hump can be off by about a fifth. Either can be off by a quarter
  or more if the reference has only a few thousand counts, or is nine tenths background. Barium's peaks
  merge into one when they're about 0.3 keV wide, and then its background still counts at 12 kV or less.

On a background, a reference's tails are redrawn as a bell curve's where they sink into the noise. One
with under ten times a spot's counts, or with more background than peaks, may not settle them. Bright
spots are then `poor`, or show a trace of an overlapping element. Some need more care still:
- Spots of millions of counts need references with far less background. So do spots of over about
  50,000 for peaks on the hump's shoulder, like sulfur's and potassium's, or 5,000 for barium's.
- Peaks with longer tails than a bell curve's need a hundred times the counts. If a tail runs for
  several widths, it's partly lost, and only a reference with no background will do.

### Wide peaks, and peaks that widen with energy
References far from an element hardly change how much of it can be detected. Say that peaks widen from
0.11 keV for sulfur to 0.26 for tin, and a spot has 30,000 counts of background. Then 150 counts of
copper, 200 of lead or 120 of tin are detected in over nine spots of ten, and 400 in a peak with no
reference nearly always make a spot `poor`.

It takes two clear peaks to show how they widen, and merged or crowded lines, like barium's, can
mislead. If the references can't say, as with sulfur alone, peaks are taken to reach a 150th of the
spectrum, or 0.27 keV of 40. Where they really get twice as wide, one with no reference needs up to
1,000 counts.

References may be as wide as the tube's scatter, though adding narrow ones can nearly treble their
noise limit. Scatter that has no reference makes a spot poor if it's bright: from about 3,000 counts,
for a peak 1 keV wide on the detector above. If it's fainter, or the detector's peaks are narrower,
it's taken for background. It can then move the strength of a wide peak beside it.

### The tube's edge
A bright background with a sharp edge can make every spot poor, or pass for an element.
A filter cuts off the tube's background at low energies, and the wider the peaks are, the more that
edge looks like one. The rule is that nothing much narrower than a peak is background. So
the limit depends on the peaks' width, at half height, and on the counts in a spot's background:

| Peaks up to | Bare wall is `good` up to | Its `good` spots are nearly always `nd` up to |
|-|-|-|
| 0.25 keV | 300,000 | 1,000,000 |
| 0.35 keV | 100,000 | 1,000,000 |
| 0.5 keV | 30,000 | 300,000 |
| 0.8 keV | 10,000 | 30,000 |

These are the worst cases for a tube at 20 kV or more whose background is highest at 4 keV or above.
Divide them by 10 for one as low as 10 kV, or highest at 3 keV, and by 100 if it's highest at 1.5 keV.
Past the limits, spots turn `poor`, or sulfur, potassium or calcium can show in most of the `good` ones.
Another reference can then tip a spot either way. If peaks widen with energy, go by their width at 20 keV.

The background also has a corner where it ends, at the tube's voltage:
- Halve the limits for a tube under 25 kV whose background is highest above 8 keV.
- They don't hold for a reference with a peak within about 3 keV of that end, which can then show in
  `good` spots of bare wall. So leave out tin at 25 kV, and lead at 12.

Allowing for the edge raises the noise limit there. On 100,000 counts of background, it takes about
300 of sulfur to be detected with peaks 0.25 keV wide. With peaks 0.8 keV wide, calcium beside
potassium can take several thousand. A peak there that has no reference needs up to about 700
counts, on 30,000 of background, to make its spot `poor`, if peaks are up to 0.35 keV wide.

### Drift
- Only the gain is followed, and not a moving zero.
- It takes a signal of at least five standard errors to follow a jump, so a fainter element may read
  `nd` until a brighter spot comes. Over a long run of faint spots, the gain can lag by a quarter of
  a peak's width, and strengths read a few percent low.
- Faint gold at 1.015 looks like mercury at 0.985, and is read as that if the last good gain is
  nearer to it.
- A peak under about three channels wide at half height can't be moved truly by part of a channel,
  so bright spots may be marked poor. Very bright ones need wider peaks still. The same goes for a
  reference whose peak is cut off by the spectrum's end.
