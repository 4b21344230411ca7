# Reviews

## 2027-01-08, at 71f5734
Three bugs, all with references that were measured on a background. None was found in `tare`.

These were tried on the built server, and showed no fault:
- Odd numbers and names, the longest line, errors with input still queued, two minutes of silence,
  and a restart in the middle of a row.
- 40 callers at once, with drawn grids, skips and tares. 30 scans with a tare and without, half of
  them drifting.
- 87,000 drawn sets of extreme spectra, with no panic.
- Jumps of 2% in gain for 19 elements, very bright drifted spots, peaks with tails, and how often
  the search for a gain turns noise into pigment.
- A row of 10,000 spots, nearly all empty, with 64 tared references of 8,192 channels and `drift 2`.
  It took 46 ms a spot.

### Bugs, worst first
Spectra have 2,048 channels over 40 keV. Peaks are Gaussian, and 0.156 keV wide at half height.
- Fe is at 6.40 and 7.06 keV, and Co at 6.93 and 7.65, both in shares of 88 and 12%.
- Ba is at 3.95, 4.47, 4.83, 5.16, 5.53 and 5.80 keV, in shares of 3, 45, 35, 10, 5 and 2%.
- hump(V, C) is the background of src/tube.tests, for a tube at V kV and a filter at C keV. At a
  channel's middle energy E, it's in proportion to max(V − E, 0) / E × exp(−(C / E)³).

Amounts are total counts, and each spot lasts a second.

**1. With a tube at 15 to 17 kV, a reference's background counts as pigment, in `good` spots.**
Send one reference, of 200,000 Fe on a hump. Scan a spot of 10,000 Fe on 3,000 of the same hump.
Round to whole counts. Counting noise makes little difference.

| Under the reference | Channels that aren't empty | Iron reads |
|-|-|-|
| 200,000 of hump(16, 3) | 744 | 20010, `good` |
| 200,000 of hump(15, 1) | 742 | 19861, `good` |
| 50,000 of hump(16, 1) | 782 | 12497, `good` |
| 20,000 of hump(17, 1) | 812 | 10996, `good` |

Each should be within 5% of 10,000, by README.md and rule 6 of NOTES.md. README.md excepts only a
hump that spans less than a third of the channels plus 16, which is 699 here. NOTES.md's rule on the
faintest 64ths may allow these, but a user who follows README.md is still misled. At 20 kV, iron is
within 0.5%.

**2. References on a background make a bright spot of pure iron `poor`, or give it cobalt.**
Send references for Fe and Co, each on as many counts of hump(40, 3) as its peaks have. Scan spots of
Fe on 10,000 of that hump. All have counting noise. Each line is for 20 draws of the references, with
10 spots each. In brackets is the result with no hump under the references.

| In each reference's peaks | Fe in a spot | `poor`, of 200 | `good` spots that show Co |
|-|-|-|-|
| 500,000 | 400,000 | 200 (0) | none is good (2 of 200) |
| 5,000,000 | 500,000 | 75 (0) | 24 of 125, at about 260 (0 of 200) |
| 5,000,000 | 700,000 | 161 (0) | 20 of 39, at about 300 (1 of 200) |

The spots hold only iron, so they should be `good`, with cobalt nearly always `nd` (rule 6). README.md
says to give a reference more counts than its element has at any spot, and these have up to ten times
as many. Their peaks aren't wide, faint or cut off, so none of its listed limits applies.

**3. Crowded peaks miss README.md's 5%, in `good` spots.**
- Send 200,000 Ba on 200,000 of hump(30, 4), with counting noise. Scan a noiseless spot of 10,000 Ba
  on 3,000 of that hump. In 30 of 200 draws of the reference it read over 10,500, and up to 10607.
- Send the tube's scatter: 55% at 19.0 keV (1.0 wide), 28% at 20.2, 11% at 21.3 (1.1 wide) and 6% at
  22.7. Use 200,000 on 200,000 of hump(40, 20), with counting noise. A noiseless spot of 10,000 on
  10,000 of that hump read from 8412 to 8901, in five draws of six.

Both should be within 5% of 10,000. README.md excepts crowded peaks only if the reference has a few
thousand counts or is nine tenths background, or they span over a fifth of the channels.

### Gaps for the owner to decide
README.md or NOTES.md allows each of these, but each could hurt a user. The spots were marked `good`.
- **A narrow hump is taken for a peak, on large detectors too.** At 10 or 12 kV, references that were
  half background doubled sulfur, calcium and iron. README.md's only example is of under 128 channels.
  Should such a reference be refused?
- **Faint gold reads as mercury.** With `drift 2` and a last good gain of 0.99, 100 counts of gold at
  1.015 read as mercury in 30 spots of 30, and 200 counts did in 7. Should such a tie be marked?
- **A faint element with no reference reads as another.** 300 counts of lead read as about 170 of
  arsenic in 50 spots of 50, and only 6 were `poor`.
- **A weak reference is accepted.** With 3,000 Ba on 3,000 of hump(40, 3), a true 1,000 read from 584
  to 1172. With a peak cut off by the spectrum's end, a reference read about right.
- **A bright edge passes for an element.** Spots of 1,000 s with only hump(40, 3), up to 20 counts a
  channel each second, showed sulfur in 13 of 200.
- **A wrong tare gives no warning.** With 297 for a true 300, ten-minute spots showed iron in 12 of 50.
  With 3000 typed for 300, a wall's 2,000 read `nd` in all 50, though the fitted counts were far below
  the tare. Should that be marked?
- **A spectrum of all zeros,** as from a closed shutter, looks like bare wall: every element is `nd`.

Also, **the unfinished row is lost** after a mistyped command, a `tare` during a scan, an overlong
spot, a shutdown, or an `end` with no line ending. Should its accepted spots be sent first?

## 2027-01-08, a second review, at fbcdd9a
Two more bugs, both with clean references and a spot's own background. The code hasn't changed since
the review above, so its three bugs stand.

These were tried on the built server, and showed no fault:
- 12,000 spots whose gain jumps anywhere within 2%, with up to 26 references, on four detectors whose
  peaks widen with energy. All were right but 11, which are the tie of gold and mercury named above.
  That tie happened with as many as 816 counts.
- Nearly empty and very bright spots on 512 to 8,192 channels, with drift and without.
- Bright elements with no reference, alone or under another's peak, and drift beyond the limit.
- A stream that always pauses in mid-line, a line that's never finished, and a slow reader of a grid
  of 10,000 by 10,000.
- Two rows of 10,000 bright spots, with 64 long names and the shortest time. Poor spots with 64
  references of 8,192 channels and `drift 2 8192`.

### Bugs, worst first
The detector, Fe, Ba and hump(V, C) are as above. S is at 2.31 keV. K is at 3.31 and 3.59, and Ca at
3.69 and 4.01, both in shares of 88 and 12%. Each reference has 100,000,000 counts in its peaks, with
no noise and no background. Spots last a second, and have counting noise.

**4. With slightly wider peaks, bare wall reads as sulfur or calcium in nearly every `good` spot.**
Send references for S, K, Ca and Fe. Scan 200 spots that hold only a hump.

| Peaks' width, keV | In a spot | `good` | `good` spots that show an element |
|-|-|-|-|
| 0.20 | 300,000 of hump(40, 3) | 197 | S in 171, at about 270 |
| 0.25 | 30,000 of hump(40, 3) | 200 | S in 46, at about 80 |
| 0.25 | 100,000 of hump(40, 3) | 200 | S in 192, at about 190 |
| 0.25 | 3,000,000 of hump(40, 6) | 199 | Ca in 199, at about 530, and K in 85 |
| 0.35 | 100,000 of hump(40, 4) | 177 | K in 176, at about 350 |

It needs no noise: the third line's spot, rounded to whole counts, reads 191 of sulfur and is `good`.
With a true 100 of sulfur added, it reads 295.

Every element should nearly always be `nd` (rule 6 of NOTES.md), or the spot `poor` (rule 7). With
peaks 0.156 keV wide, the first four humps showed no element in more than 2 spots of 200. README.md
allows this only "now and then", for "a very bright background with a sharp edge". Here it covers the
map, and the second and third humps reach only 58 and 193 counts a channel.

**5. Adding true references for the tube's scatter turns every spot `poor`.**
Fe's peaks are 0.156 keV wide. C1 is one peak at 19.0 keV, 1.0 wide, and C2 is one at 21.3, 1.1 wide.
Scan 200 spots of 2,000 Fe, 3,000 C1 and 600 C2, on 10,000 of hump(40, 3).

| References | Result |
|-|-|
| Fe | 200 `good` |
| Fe, C1 | 200 `good`, but C1 is `nd` in 193, and about 8,800 in the rest |
| Fe, C1, C2 | **200 `poor`**, as is a spot with no noise |
| Fe, Ca, C1, C2 | `scan` gets `indistinct_references`, which names C2 |

With Fe, C1 and C2, the spots should be `good`. Every peak has its exact reference, and the hump is the
tickets' own, at under 20 counts a channel. README.md tells users to add the tube's lines so that
spots won't be poor. On 3,000 of the hump, the same references read all three to within 1%, and are
`good`. So C2 can be told from a background, yet it's refused once Ca, which is far from it, is added.

### Gaps for the owner to decide
NOTES.md allows each of these, but README.md doesn't warn of it. Peaks are 0.156 keV wide unless given.
- **The scanner's iron comes off twice, if the references were measured on that scanner.** The ticket
  says that it's in every spectrum, and README.md says to send references as they were measured. Send
  a Ca reference of 20,000,000 Ca and the scanner's 300,000 Fe, a pure Fe reference, and `tare Fe 300`,
  which is what a long run on no pigment reads. Beside 20,000 Ca a second, a wall's 2,000 Fe read
  about 1,700, and its 250 read `nd` in all 200 spots. All were `good`. With a pure Ca reference, they
  read 1,990 and 247. Should README.md say that the scanner's lines must be taken out of references?
- **A tube's line in a reference counts as that element.** With 2,000,000 counts at 20.2 keV beside
  10,000,000 Fe, a true 10,000 read about 11,980 in `good` spots, though that line had its own reference.
- **A detector's shelf counts toward a strength, or not, by the number of channels that it spans.**
  Give the reference and the spots 15% more counts, spread evenly from each line down to zero energy.
  50,000 Fe read about 57,500 on 2,048 channels over 40 keV, and 50,000 over 20 keV. Both were `good`.
- **Leaving out empty channels can spoil a clean reference.** With Ba's peaks 0.25 keV wide and only
  channels 153 to 408 kept (3 to 8 keV), 116 of the 256 are still empty. A true 1,000 read about 780
  in `good` spots, and every spot of 100,000 was `poor`. With all the channels, both were right.
  README.md gives this limit only for a reference "on a background".
