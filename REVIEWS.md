# Reviews

## 2027-01-08, after "Blink the real flash lengths from the list of lights"

**No bug found.** I read the rules and the views, and drove the built page in Chromium.

- The ticket's typed lengths, with the deck's lamp timed over a whole period, and about 30 other lengths, both good and bad.
- 220 generated entries of one to three lights, with sectors across north, ships on a limit, and typed lengths. Every headline and line of figures matched a model written for this review.
- About 80 odd or extreme descriptions, odd figures in the ship's fields, and dragging onto the light and off the chart.
- Links with odd text, reloading with a light deleted or the entry unreadable, picking an example twice, Undo after later edits, and undoing an Undo.
- Pictures of a narrow beam under the ship, from the east and the south, and of Rhythm on a phone.

### For the owner to decide

Each of these was seen, and follows from a choice or a gap that README.md or the last closing note names. The likeliest to matter is first.

1. **Plausible lengths are refused, though they have the right count, order and total.** She gets a reason, but can't see the light as her list gives it. This is README.md's open question. These are made up, since I had no list of lights:
   - `0.2+(7.3)+0.2+(12.3)` for `Fl(2) 20s`, and `(1)+3+(1)+5` for `Oc(2) 10s`, since the pause is under twice the gap.
   - `0.2+(3.1)+0.2+(3.2)+0.2+(13.1)` for `Fl(3) 20s`, since the gaps differ by a tenth, as rounding could make them.
   - `1+(1)+1+(4)+1+(4)` for `Fl(2+1) 12s`, since the two pauses are equal.
   - `2+(8)` for `Fl 10s`, since that's a long flash.
2. **One light's lengths can stop the others,** though the ticket says that they never change another light's rhythm. On `Fl(2) 10s & VQ.R`, typing `0.2+(0.6)+0.2+(9)` for light 1 pauses both, since they now add up to four flashes in a second. On `VQ & VQ.R & Fl 10s`, after Play, typing `1+(9)` for light 3 pauses all three, though it adds no flash. The page says why, and Play starts them again.
3. **Four flashes a second can show from the deck without Play.** On `Al.WR 0.5s 30m 15/5M & VQ.G` at 8 M, red doesn't reach her, so light 1 goes white and dark. The deck showed 20 flashes in 5 s. A change of color isn't counted as a flash, even then. It takes a far faster alternation than a chart is likely to have.
4. **A flash of 0.01 s may never show.** With `0.01+(0.99)` for `Fl 1s`, the deck stayed dark for all of the 15 s that I watched. With `0.03+(0.97)`, every flash showed.
5. **A huge paste in a lengths field breaks the link.** After 20,000 characters, a reload under `stet run` gave the browser's error page in place of her work. 6,000 reloaded, and no real light needs that many.

## 2027-01-09, a second look at the same code

**One small bug found.** I drove the released page in Chromium, served from a subfolder, where the first review hadn't looked.

- About 2,900 random steps: typing key by key, editing, removing and clearing sectors, examples, and any of several waiting Undos. At 582 points, the page matched a fresh tab opened from its link, in every field, sentence and drawing.
- About 55 descriptions, many with things that a chart prints beside a light and that look like parts of one.
- The deck's lamp timed for alternating, Morse and FFl lights, and for three lights of different periods.
- Touch and a second finger on a phone, double clicks, the keyboard, Copy link, Back, high contrast, the drawing of sectors up to 359.9° wide, and dragging with 48 sectors.

### Bugs

1. **A reload or an Undo drops her own sectors if they match an example's, and the answer changes without warning.** It's rare, since the whole list has to match, and the light has to alternate or have other colors.
   - Input: pick "Landfall light". Change sector 1's second limit from 120 to 121, and back to 120. Type `Al.WR 8s 36m 18/14M`, and set the bearing to 180. The sector stays, and the headline is "Obscured". Then reload, or press "Clear all" and Undo.
   - Right answer: the sector from 250 to 120, and "Obscured". README.md says that edited sectors stay, that the address keeps every list, and that clearing can be undone. With 119 in place of 120, all of that holds.
   - What it did: both ways, the list was empty and the headline was "You see white and red in turn", though the link had `sectors=W-250-120`.
   - Also on the first example: add a sector, remove it, type `Fl WRGY 15s 21m 15-11M` and reload. The four sectors go, and "You see red" becomes "Sector bearings needed".
   - Also with no example picked: for `F.R 10m 9M`, add red 028 to 064 by hand, reload, and type `F.WR 10m 9M`. Her sector goes. After another reload, typing `F.R 10m 9M` again doesn't bring it back.

### For the owner to decide

Each of these was seen. The likeliest to matter is first.

1. **Labels beside a light can be read as part of it.** The explanation shows how each was read, but a trainee may believe it.
   - A safe water buoy's paint, as in `LFl 10s RW` or `Mo(A) RW`, makes its white light "Red and white. Each has its own sector". Colors are taken even after the range, as in `Fl 10s 41m 17M RG`.
   - A buoy's number, as in `"3" Fl G 4s`, is read as three lamps.
2. **A sector's limit can't have two decimals.** `044.75` gets "A bearing is from 0 to 360…", which doesn't say what's wrong with it. `044°45′` is accepted.
3. **The released page doesn't open from a file,** though README.md says that it needs no server to run. It shows "This page doesn't run from a file. Put it on a web server." That could matter at sea.
4. **Her own sector can be called made up.** Red 020 to 095, typed by hand for `F.R 10m 5M`, gets "1 sector is made up, and not from your chart", since the first example has such a row.
5. **In a light high-contrast theme,** the rhythm's strip is blank, and the bearings round the chart are nearly white on white. The figures and the deck still show.
6. **Two clicks go astray.** The second click of a double click on "Harbor approach" landed on the chart, so the example opened on "Too faint, and below the horizon". And after typing a height of eye without Enter, the first click on its slider does nothing.
