# Lighthouse Notation Explained

This web page decodes a chart's light description, such as `Fl(3) WRG 15s 21m 15-11M`. It explains each part, blinks the rhythm, and says what you'd see from a ship that you drag round the light. It's for learning, and not for navigation.

## How to run it

The page is written in Stet, whose pages are experimental, and has been tried only in Chromium. Building it needs Node 22.15 or later.

    stet run --watch    # serves it at http://127.0.0.1:8080
    stet test           # runs the tests
    stet prove          # proves the claims
    stet release        # writes the site to site/dist

The released page doesn't open from a file, but any static server will do, such as `python3 -m http.server -d site/dist`.

### An example

1. Open the page, and replace the light description with `Fl(2) WR 10s 25m 15/11M`. It's explained as "Two flashes", "White and red", "Every 10 seconds", "25 m above the sea" and "Carries 11 to 15 M".
2. Press "Add a sector", and type `350` and `010` as the white sector's limits. Press it again, and type `050` as the end of the red one.
3. Type `020` as the bearing to the light and `8` as the distance off, with Enter after each. Leave the height of eye at 4 m.

The page then says:

> **You see red**
>
> You're south of the light, so it bears 020°: the red sector, 010° to 050°.
>
> At 8 M you're within red's stated range of 11 M, and the light is above the horizon.

Move out to `12` miles, and it says "Too faint". Then change the bearing to `000`, and it says "You see white". You can also drag the ship on the chart, use the sliders, or pick one of the examples at the foot of the page.

## What is proved, and what is only tested

The proofs cover how the answers are worked out, for each light of an entry. They don't promise that there always is an answer, since an index or a sum that isn't proved safe is checked as the page runs.

### These are proved

- **A sector covers just the bearings clockwise from its first limit to its second,** wherever north falls, and no bearing is in two. Once their limits are read, rows are accepted or left to mend, and the gaps are obscured or not, as [Sectors](#sectors) says.
- **Light and dark add up exactly to the period,** which is the stated one if there is one. No interval is zero, and each moment finds the interval that it falls in. At every period that's accepted, the page's own lengths keep to the definitions under [Rhythms](#rhythms).
- **You see just the colors that shine your way and are within both the stated range and the horizon range,** which follow [Ranges and the horizon](#ranges-and-the-horizon). No color or range is made up, and no range that was read is left unused. Coming closer or climbing never loses you a color.
- **The reason for losing a color is the true one.** It's too faint, below the horizon or both according to which ranges you're beyond. The height that you're advised to climb to clears the horizon, and half a meter less wouldn't.
- **What's worked out for the drawings agrees with the answer.** A beam falls on the ship just when you see its color, and an obscured arc just when the light is obscured. The deck is given just the lights that you see, the higher first, and its answer is that none is in sight just when each is obscured, below the horizon or past its longest range. The interval that's chosen for a paused light is lit, and in a color that you see if there is one.
- **Assumed lengths are labeled,** and so is an assumed period. The label is "Lengths from your list" just when yours are in use.
- **Your lengths are used just when they meet [their conditions](#lengths-from-the-list-of-lights),** if they can be read and the light has the field. Otherwise there's a reason, and the light is unchanged. They never change a headline, a range, the chart's size or another light's rhythm. The proofs don't cover the shared clock, so one light's lengths can pause them all.
- **Each light gets just the answer that it would get alone,** with the sectors that have its number. The chart extends past the distance that each can be counted on to, if that's known and under 200 miles.

### These are only tested

- **Reading what's typed is only tested,** on examples, on mistakes and on generated lights. That includes which reason a refusal gives, which periods are accepted, and that nothing of a signal is taken for a light's. A plain model checks the whole way from a description to the headline.
- **All that the page says, draws and blinks is only tested.** That includes turning a place on the chart into a bearing, drawing each sector on the side that it's seen from, which lights have a lengths field, and holding a paused light on its first flash.
- **Keeping your work is only tested,** through edits, reloads, links and Undo. So is which lists of sectors step aside.
- **Pausing a light that flashes too fast is only tested,** against a stopwatch on generated lights.
- **The tables of Morse codes and quick rates are only tested.** No navigator has read `definition.stet`.

## The rules

### Descriptions

- The page reads F, Fl, LFl, FFl, Oc, Iso, Q, VQ, UQ, IQ, IVQ, IUQ, Mo and Al, with groups such as `Fl(2+1)` and `Q(6)+LFl`. It knows eight colors, heights in meters or feet, and the remarks Dir, Ldg, Aero, (occas), (priv), (sync) and (U). It refuses alternating groups, such as `Al.Fl(2)WR`, whose order of colors a chart doesn't give.
- Up to three lights can be joined by `&`, and are numbered from 1. They stand at one spot, and borrow nothing from each other. If one can't be read, the entry is refused, naming that light.
- A light can have two to four lamps, as in `2F.R(vert)` or `3Fl.R.5s(hor)`, which keep time together and count as one light. A count with several colors is refused, and so is an arrangement with no count.
- Signals may follow a light's own figures, in any order. They are a fog signal (Horn, Siren, Dia, Whis, Bell or Gong, as in `Horn(2)60s` or `Horn Mo(U)30s`), a racon (`Racon(T)(3&10cm)`) and `AIS`. Each is explained, and changes no answer or rhythm. A signal's Morse code is one letter, and a fog signal's count and period have no upper limit.
- A signal with no light is refused. After a signal, so is a light's color, period, height or range, and so are `(U)` and `(occas)`, which could be the signal's. The other remarks and the arrangement may still follow.
- A buoy's paint and number have to be left out. Colors after a period, height or range are refused, as in `LFl 10s RW`, and so is a number in quotes of its own, as in `"3" Fl G 4s`. Quotes round the whole entry don't matter.
- A point or a comma in a number is a decimal point, as in `7,5s`. It's refused where it could be something else: with no figure before it, with too many after it (`1.200ft`), or as a comma in the only range of a light with several colors (`WR 15,9M`).
- Any blank or invisible character counts as a space.
- A refusal gives one reason, and what it quotes is never empty or part of a word. Meanwhile the page shows the last description that it could read.

### Sectors

- Bearings are read from the ship toward the light. Each light has its own sectors, which may overlap another light's. A limit is written as in `045`, `347.5` or `347°30′`. A shared limit belongs to the sector that starts there, and the page warns that a real light is uncertain on it.
- With no sectors, a light of one color, or an alternating one, shows all round. Any other asks for its bearings, and goes on asking in the gaps until each color has a sector. Then the gaps are obscured, as they always are for an alternating light.
- A row is left out if a limit is missing or unreadable, its limits are the same, the light lacks its color, or it overlaps an earlier sector. Outside the accepted sectors the headline is then "Mend the sectors first", with the rows' numbers, and neither the chart nor the deck shows light or dark there.
- A row with both limits blank holds nothing back. A new row that carries on from the last one has its first limit filled in, so it holds back the answer from the start.
- An example's untouched list steps aside for a light of other colors. A list that you have typed or changed is yours, whatever it holds, and stays. Any sector that's just as an example has it is called made up, even in a list of your own.

### Ranges and the horizon

- The horizon range is 2.08 × (√lamp + √eye) miles, with heights in meters, rounded down to a tenth. Some books use 2.03 or 2.07. A height in feet is first rounded down to a centimeter. A light is in sight at exactly its limit.
- With `15/12/11M`, the ranges follow the order of the colors. Three figures or more need slashes, and one for each color, or they're refused.
- `15-11M` gives only the longest and the shortest range. White gets the longest, and beside white the color that comes last in `color.stet` gets the shortest. Any other color, and every color of a light with no white, is somewhere between. So in `WRG 15-11M`, red is counted on to 11, and is "too faint to count on" from there to 15.
- A missing height or range isn't made up, and sets no limit. The answer becomes "if it reaches you", and the chart's legend says "May be in sight".

### Rhythms

A chart doesn't time the flashes, so the page assumes and labels their lengths, unless the light is steady, or isophase with a stated period. It does the same for a missing period. Its own lengths keep to these definitions:

- Fl, LFl and the quick lights are dark for longer than they're lit. Oc is lit for longer than it's dark, and F and FFl are never dark.
- A group has the stated number of flashes or eclipses, all alike, and the pause after it is at least twice the gaps within it.
- A long flash lasts two seconds or more, and a plain one less. Quick flashes keep to their rate. Morse spells its letters, with a dash three dots long.
- The two halves of Iso are equal, or within 2 ms if it alternates. An alternating light goes through its character once in each color, and the colors share the period equally, to the millisecond.

A period that a character can't keep to is refused, as in `Q(3) 3s` and `LFl 4s`. It's called too short only if a longer one would do, so `LFl(30) 60s` is told that its flashes don't fit in 120 s. Any other period is taken at its word, so `Fl 1s` is shown, though it flashes as often as `Q`.

### Lengths from the list of lights

- You can type the real lengths of Fl, LFl and Oc under Rhythm, if the light has a stated period and doesn't alternate. They're written in seconds, with dark in brackets, as in `0.3+(2.2)+0.3+(7.2)`. Each needs a figure before its point, and a third decimal is refused even if it's a zero. A field with only spaces is empty.
- Your list decides the proportions, so only these conditions apply. The lengths need the right count and order, can't be zero, and add up to the period. Every flash of Fl is under two seconds, and every flash of LFl is two or more. In all, Fl and LFl are dark for longer than they're lit, and Oc is the reverse. Each pause after a group is longer than every gap within any group. `Fl(1+1)` has no such gap, so its two pauses may even be equal.
- Lengths that can't be used stay in the field, beside their first fault, and the light blinks as it would with the field empty.
- New lengths start a lone light from the beginning of its period. With several lights the clock runs on, so the others aren't interrupted.

### Pausing

- Lights that could start four flashes in less than a second begin paused, with a note by Play. `UQ 0.33s` does, and `UQ 0.34s` doesn't. Your lengths count too. With several lights, the most that each starts in less than a second are added up, so `VQ & VQ.R` begins paused and `VQ & Q.R` doesn't.
- A change straight from one color to another counts as a flash, wherever the ship is, so `Al.WR 0.5s` begins paused. A color that's named twice running, as in `Al.WWR`, is no change.
- One Pause holds all the lights. Play holds until a rhythm changes, or new colors move the flashes. A slower light that follows blinks unless you have pressed Pause.
- A paused light holds the first light of its period whose color you see, and follows the ship. If you see none, it holds the first.

### The ship, the chart and the deck

- The ship's fields take any plain number, with a decimal point or comma, and round it to a tenth. The bearing also takes every form that a sector's limit does. Anything else moves nothing, and a notice shows a form that works. That includes a distance or an eye such as `1,200`, whose comma could part the thousands.
- The ship stays on the chart. A typed distance past the rim puts her on the rim, and a notice says so.
- The middle of the ship's disc is her position. She floats just above it, and a beam shows through the disc.
- On the chart, light 1 glows, light 2 is striped and light 3 is dotted. With more than 32 different limits between them, the limits keep their lines but lose their labels.
- The deck shows every light that you see, the higher above the lower. A light with no height goes below the rest, and lights of one height go in the order of their numbers. Lamps and lights are always drawn apart, and lamps with no arrangement are drawn on a slant, which the explanation calls made up.
- The deck's caption names any light that needs sectors or mending on your bearing, even if you see another. If you see none, it says "No light to count on" where one may still carry and is above the horizon, and otherwise "No light in sight".
- A figure is never parted from its unit at the end of a line.

### Keeping your work

- Sectors and lengths belong to their light's number. They wait while that light is deleted, and lengths also wait while it has no field.
- Picking an example replaces all three lists of sectors, and empties all three fields of lengths. That, clearing the sectors and removing one can each be undone for ten seconds.
- The address keeps the entry, the lists of sectors and whether each is yours, the lengths and the ship, so you can reload the page or send the link. Neither a link nor Undo keeps an example's list that has stepped aside.
- If a link doesn't say that a list is yours, the list still shows. It's taken for an example's only if it's the same as one and has its light's colors. A link whose entry is refused opens with that entry beside the reason, and keeps its sectors.

## Limits

- An entry can have 240 characters, a light's period can be up to 120 s, a range up to 99 M and an eye from 1 to 50 m. Each light can have 16 sectors.
- The page can't tell paint that comes straight after the rhythm, so `Mo(A) RW` is read as a red and white light. Nor can it tell a buoy's number with no quotes, so `3 Fl G 4s` is three lamps.
- A sector's limit can't have decimal minutes, as in `044°45.5′`.
- A flash of 0.01 s may not show, though the strip gives it at least a pixel. A huge paste in a lengths field can break the link.
- A reload within 0.3 s of a change misses it.
- A double click on an example can move the ship. After a figure is typed without Enter, the first click on its slider is lost.
- In a light high-contrast theme, the strip is blank and the chart's bearings are faint.

## The code

`site/src/rules/` has the rules, with no vars or views.
- `entry.stet` splits an entry into its lights, and `notation.stet` reads each, with the help of the `read_` files. `draft.stet` checks that the parts go together, and `mistake.stet` words its refusals.
- `rhythm.stet` times a light. `definition.stet` says what each character means, and `proofs/pattern.stet` shows that the rhythms meet that. `lengths.stet` gives a light your lengths, once `flaw.stet` has checked them.
- `sector_rows.stet` turns rows into sectors, `sight.stet` works out what you see, and `verdict.stet` puts that into words. `station.stet` puts several lights together.
- `work.stet` has all that you've copied as one value, and `link.stet` packs its parts for the address.

`site/src/` has the state. `state.stet` keeps the work, `voyage.stet` the ship and `playback.stet` the clock. `address.stet` writes and opens links, and `replacing.stet` offers Undo.

`site/src/views/` has a file for each part of the page, with its styles beside it.

Tests lie beside the code that they test, and share the helpers in the two files called `helpers.tests`. The spec functions and the tests' plain models are kept apart from the code that they check, however alike they look.

The page uses Stet's look, icons and toasts. It leaves out extra/zoomable, since dragging the chart moves the ship and the scale follows the light, and extra/data_table, since the sectors are a short form and not a table to sort or search. It leaves out widgets/tabs for the lights, since the point is to compare them, and a tab would hide a row that needs mending.
