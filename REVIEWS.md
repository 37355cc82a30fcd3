# Reviews

## 2027-01-08, after "Blink the real flash lengths from the list of lights"

**No bug found.** I read the rules and the views, and drove the built page in Chromium.

- The ticket's typed lengths, with the deck's lamp timed over a whole period, and about 30 other lengths, both good and bad.
- 220 generated entries of one to three lights, with sectors across north, ships on a limit, and typed lengths. Every headline and line of figures matched a model written for this review.
- About 80 odd or extreme descriptions, odd figures in the ship's fields, and dragging onto the light and off the chart.
- Links with odd text, reloading with a light deleted or the entry unreadable, picking an example twice, Undo after later edits, and undoing an Undo.
- Pictures of a narrow beam under the ship, from the east and the south, and of Rhythm on a phone.

### For the owner to decide

Each of these was seen, and follows from a choice or a gap that README.md or the last closing note names. The likeliest to matter is first.

1. **Plausible lengths are refused, though they have the right count, order and total.** She gets a reason, but can't see the light as her list gives it. This is README.md's open question. These are made up, since I had no list of lights:
   - `0.2+(7.3)+0.2+(12.3)` for `Fl(2) 20s`, and `(1)+3+(1)+5` for `Oc(2) 10s`, since the pause is under twice the gap.
   - `0.2+(3.1)+0.2+(3.2)+0.2+(13.1)` for `Fl(3) 20s`, since the gaps differ by a tenth, as rounding could make them.
   - `1+(1)+1+(4)+1+(4)` for `Fl(2+1) 12s`, since the two pauses are equal.
   - `2+(8)` for `Fl 10s`, since that's a long flash.
2. **One light's lengths can stop the others,** though the ticket says that they never change another light's rhythm. On `Fl(2) 10s & VQ.R`, typing `0.2+(0.6)+0.2+(9)` for light 1 pauses both, since they now add up to four flashes in a second. On `VQ & VQ.R & Fl 10s`, after Play, typing `1+(9)` for light 3 pauses all three, though it adds no flash. The page says why, and Play starts them again.
3. **Four flashes a second can show from the deck without Play.** On `Al.WR 0.5s 30m 15/5M & VQ.G` at 8 M, red doesn't reach her, so light 1 goes white and dark. The deck showed 20 flashes in 5 s. A change of color isn't counted as a flash, even then. It takes a far faster alternation than a chart is likely to have.
4. **A flash of 0.01 s may never show.** With `0.01+(0.99)` for `Fl 1s`, the deck stayed dark for all of the 15 s that I watched. With `0.03+(0.97)`, every flash showed.
5. **A huge paste in a lengths field breaks the link.** After 20,000 characters, a reload under `stet run` gave the browser's error page in place of her work. 6,000 reloaded, and no real light needs that many.
