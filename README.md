# Lighthouse Notation Explained

A web page that decodes a chart's light description, such as `Fl(3) WRG 15s 21m 15-11M`. It explains each part, blinks the rhythm, and says what you'd see from a ship that you drag round the light. It's for learning, and not for navigation.

1. Type the description as the chart has it, or pick an example.
2. Copy the bearings of each light's colored sectors.
3. Drag the ship, or use the sliders, and set your height of eye.
4. If you have the list of lights, type a light's real lengths under Rhythm.

The address keeps the entry, every list of sectors and whether it's yours, the lengths and the ship, so you can reload the page or send the link. Picking an example, clearing the sectors or removing one can be undone for ten seconds.

It reads F, Fl, LFl, FFl, Oc, Iso, Q, VQ, UQ, IQ, IVQ, IUQ, Mo and Al, with groups such as `Fl(2+1)` and `Q(6)+LFl`, eight colors, heights in meters or feet, and the remarks Dir, Ldg, Aero, (occas), (priv), (sync) and (U). It refuses alternating groups (`Al.Fl(2)WR`), whose order of colors a chart doesn't give. It also reads the rest of the entry beside a lighthouse:

- **Up to three lights,** joined by `&` and numbered from 1. They stand at one spot, and borrow nothing from each other. If one can't be read, the entry is refused, naming that light.
- **Two to four lamps,** as in `2F.R(vert)` or `3Fl.R.5s(hor)`. They keep time together, and count as one light. A count with several colors is refused, and so is an arrangement with no count.
- **Signals that aren't lights,** after a light's own figures and in any order. They're a fog signal (Horn, Siren, Dia, Whis, Bell or Gong, as in `Horn(2)60s` or `Horn Mo(U)30s`), a racon (`Racon(T)(3&10cm)`) and `AIS`. Each is explained, and changes no answer or rhythm. An entry with no light is refused.

Leave out a buoy's paint and its number. Colors after a light's period, height or range are refused, as in `LFl 10s RW`, and so is a number in quotes of its own, as in `"3" Fl G 4s`. Quotes round the whole entry don't matter. **The page can't tell paint that comes straight after the rhythm,** so `Mo(A) RW` is read as a red and white light. Nor can it tell a number with no quotes, so `3 Fl G 4s` is three lamps.

It's written in Stet, whose pages are experimental, and has been tried only in Chromium. It needs Node 22.15 or later to build, and no server to run.

    stet run --watch    # serves it at http://127.0.0.1:8080
    stet test           # runs the tests
    stet prove          # proves the claims
    stet release        # writes the site to site/dist

## The owner's decisions

- **A sector that's left out holds back the answer.** Outside the accepted sectors the headline is "Mend the sectors first", with the rows' numbers, and neither the chart nor the view from the deck shows light or dark there. A row with both limits blank holds nothing back, and doesn't count as one to mend.
- **A list that she has typed or changed stays hers,** whatever it holds, through a reload, a link and an Undo. Only an example's untouched list steps aside for a light of other colors.
- **Each light has its own sectors,** which may overlap another light's. A list belongs to its light's number, and comes back if that light is deleted and typed again.
- **With no white,** as in `Fl GR 10-8M`, the chart doesn't say which color has which range. Each is somewhere between, so it's counted on to 8, and is "too faint to count on" from there to 10.
- **A rhythm that starts four flashes in less than a second** begins paused, with a note by Play. That's `UQ 0.33s` or `Fl(4) 1.5s`, but not `UQ 0.34s`. A change straight from one color to another counts as the start of a flash, wherever the ship is, so `Al.WR 0.5s` begins paused too. With several lights, the most that each starts in less than a second are added up, so `VQ & VQ.R` begins paused and `VQ & Q.R` doesn't. One Pause holds them all, even when one light's lengths cause it. Play holds until a rhythm changes, and a slower light that follows blinks unless she has pressed Pause.
- **A period that a character can't keep to** is refused. `Q(3) 3s` is, and so is `LFl 4s`, since a two-second flash would leave it lit for half the time. Otherwise the period is taken at its word, so `Fl 1s` is shown, though it flashes as often as `Q`. No navigator has read `definition.stet`.
- **The view from the deck** shows every light that she sees, the higher above the lower. Where she sees none but one may still carry, it says "No light to count on".
- **A typed distance past the chart's rim** puts the ship on the rim, and a notice says so.
- **A figure is never parted from its unit** at the end of a line.
- **Lengths from the list of lights** can be typed for Fl, LFl and Oc, single or grouped, if the light has a stated period and doesn't alternate. They're written as in `0.3+(2.2)+0.3+(7.2)`, in seconds with up to two decimals, and with light and dark as in the page's own line. The light then blinks them, under "Lengths from your list". They never change a headline, a range or another light's rhythm.
- **Her list decides the proportions.** The lengths need the right count and order, can't be zero, and add up to the period. Every flash of Fl is under two seconds, and every flash of LFl two or more. In all, Fl and LFl are dark for longer than they're lit, and Oc the reverse. Each pause after a group is longer than every gap within any group. Nothing more is asked, though the page's own lengths keep to the stricter definition below.
- **Lengths that can't be used** stay in the field, beside the reason, and the light blinks as it would with the field empty.
- **The lengths belong to their light's number,** and wait unused while that light has no field. Picking an example empties all three fields.
- **The beam shows through the ship's disc** on the chart.

## The rules that it keeps

The proofs cover how the answers are worked out. **Reading what's typed, and all that the page then says, draws and blinks, are only tested.** So are the link, reloading and Undo. The first four rules hold for each light of an entry.

**Sector bearings are read from the ship toward the light, including sectors that cross north.**
- Proved: a sector covers just the bearings clockwise from its first limit to its second, wherever north falls. No bearing is in two sectors.
- Proved: the sectors are just the accepted rows, each in its own color and with its limits in the order typed. A row is left out only if a limit is missing or unreadable, its limits are the same, the light lacks its color, or it overlaps an earlier sector.
- Proved: the rows that she's asked to mend are just those that have a limit typed and were left out, each counted once. While there's one, she's asked to mend it on every bearing outside the accepted sectors, and those bearings count as neither lit nor obscured.
- Proved: where no color is known to shine her way and there's nothing to mend, the light is obscured if each of its colors has a sector, or if it alternates. Otherwise she's asked for sectors. The obscured arcs that are worked out for the chart agree with this.
- Only tested: turning a place on the chart into a bearing, and drawing each sector on the side that it's seen from.

**Light and dark intervals add up exactly to the period.**
- Proved: every rhythm's intervals are longer than zero and add up to its period, which is the stated one if there is one. The interval that's looked up for a moment is the one that the moment falls in.
- Proved: with the page's own lengths, each character keeps to its definition in `definition.stet`, at every period that's accepted.
  - Fl, LFl and the quick lights are dark for longer than they're lit. Oc is lit for longer than it's dark, and F and FFl are never dark.
  - A group has the stated number of flashes or eclipses, all alike, and the pause after it is at least twice the gaps within it.
  - A long flash lasts two seconds or more, and a plain one less. Quick flashes keep to their rate.
  - Morse spells its letters, with a dash three dots long.
  - The two halves of Iso are equal for any period with up to two decimals, or within 2 ms if it alternates.
  - An alternating light goes through its character once in each color, and they share the period equally, to the millisecond.
- Only tested: which periods are accepted, and the tables of Morse codes and quick rates.

**Visibility uses the shorter of the stated range and the horizon range.**
- Proved: the horizon range is the formula below, rounded down to the tenth, at every height.
- Proved: if the chart gives a range then each of the light's colors has one, shared out as under "What the brief left open", and none is a figure that the chart doesn't print. No figure that was read is left unused.
- Proved: where only the longest and the shortest range are given, she sees no color but white past the shortest.
- Proved: for every kind of light, she sees just the colors that shine her way and that are within both ranges. A height or range that the chart leaves out sets no limit. She never sees a color that the description lacks. Coming closer or climbing never loses her one.
- Proved: when a color is out of reach, it's one that shines her way, and it's found to be too faint, below the horizon or both according to which ranges she's beyond. The height that she's advised to climb to clears the horizon, and half a meter less wouldn't.
- Proved: a beam that's worked out for the chart falls on the ship just when she sees its color. For an alternating light, that's the color whose turn it is.
- Proved: the interval that's chosen for a paused light is a lit one. If the light alternates and she sees any of its colors, it's in one of those.
- Only tested: that it's the first such interval, and that the clock stops on it.

**Assumed flash lengths are labeled.**
- Proved: every rhythm gets a label, except that of a steady light, or of an isophase light with a stated period, whose lengths follow from the chart. The label says so when the period is assumed too.
- Proved: the label is "Lengths from your list" just when her lengths are in use.

**Her lengths change only their own light's rhythm.**
- Proved: for a light that has the field, lengths that can be read are used just when they meet all that's asked under "Her list decides the proportions". So they add up exactly to the period, and show the chart's count and groups. The intervals are then just the ones that were read. Otherwise there's a reason, and the light is unchanged.
- Proved: whatever is typed, the light has the same headline, stated ranges and horizon range, and needs the same size of chart.
- Proved: each light gets only the text that has its number. If that's empty, or the light has no field, it's just as it was described.
- Only tested: which lights have the field, which reason is given, and that the text is kept through edits.
- Not covered by the proofs: the lights share one clock, so one light's lengths can pause them all. That happens if together they then start four flashes in less than a second, even if she had pressed Play before.

**Each light gets just the answer that it would get alone.**
- Proved: each light is paired with the list that has its number, and from the same ship she sees of it just what she would if it stood alone with that list.
- Proved: the chart extends past the distance that each light can be counted on to, if that's known and under 200 miles.
- Proved: the lights that are chosen for the view from the deck are just those that she sees, the higher before the lower. Its answer is that no light is in sight just when no light needs sectors or mending there, and every color that shines her way is below the horizon or past its longest range.
- Only tested: that each list is kept when its light is deleted, and that each panel shows the right light's figures.

**All that's typed is explained or refused, and nothing of a signal is taken for a light's.**
- Only tested: on examples, on mistakes, and on generated runs of signals, which have to leave each of a dozen lights just as it was.
- Only tested: that a buoy's paint after the light's figures is refused, and so is a number in quotes.
- Only tested: that what a refusal quotes is never empty or part of a word, and that an unknown word is refused as itself, whichever abbreviation it starts like.

**Nothing flashes or changes color more than three times a second until she asks it to.**
- Only tested: how many flashes a rhythm starts in a second, against a stopwatch on generated lights, adding those up, and that they start paused however they're reached.
- Only tested: that an alternating light waits just when some ship would see it change too often, whichever of its colors reach her.

Reading a description is tested on examples, on mistakes and on generated lights. A plain model checks the whole way from what's typed to the headline. The page tests read back the figures, the wording, the warning about made-up sectors and the main drawings.

The proofs cover the answers that are given, and don't promise that there always is one. An index or a sum that isn't proved safe is checked as the page runs.

## What the brief left open

- **`15-11M` for three colors** gives only the longest and the shortest range. White gets 15 and green 11. Red is somewhere between, so it's counted on only to 11, and from there to 15 it's "too faint to count on". Of the colors beside white, the last in `color.stet` gets the shortest. With `15/12/11M`, the ranges follow the order of the colors. Three figures or more need slashes, and one for each color, or they're refused.
- **The horizon range** is 2.08 × (√lamp + √eye) miles, with heights in meters, rounded down to a tenth. A height in feet is first rounded down to a centimeter. Some books use 2.03 or 2.07. A light is in sight at exactly its limit.
- **A shared limit** belongs to the sector that starts there, and the page warns that a real light is uncertain on it.
- **A sector that overlaps an earlier one,** or has a color that the description lacks, is left out, and the answer says so. A new row that carries on from the last one has its first limit filled in, so it holds back the answer from the start.
- **With no sectors,** a light of one color, or an alternating one, shows all round. Any other asks for its bearings, and goes on asking in the gaps until each color has a sector.
- **A missing height or range** isn't made up, so the answer becomes "if it reaches you", and the chart's legend "May be in sight". A missing period is assumed, and labeled.
- **A color that's named twice running,** as in `Al.WWR`, is no change, and so starts no flash. New colors that move a fast light's flashes need Play again, as a new rhythm does.
- **In her lengths,** she's told of one fault at a time. `Fl(1+1)` has no gap within a group, so its two pauses may be any length, even the same. A length needs a figure before its point, and a third decimal is refused even if it's a zero. A field with only spaces is empty.
- **New lengths** start a lone light from the beginning of its period. With several lights the clock runs on, so the others aren't interrupted. Her lengths count toward four flashes in a second, and then every light waits for Play. A length of 0.01 s may fall between two of the screen's frames, but the strip gives each at least a pixel.
- **The ship on the chart** floats just above the middle of her disc, which is her position, so that she doesn't hide the beam there either.
- **A paused light** holds the first light of its period whose color she sees, and follows the ship. If she sees none, it holds the first.
- **The ship's fields** take any plain number, with a decimal point or comma, and round it to a tenth. The bearing also takes every form that a sector's limit does, such as `200°` and `347°30′`. Anything else moves nothing, and a notice shows a form that works. That includes a distance or an eye such as `1,200`, whose comma could part the thousands.
- **A point or a comma** in a description's number is a decimal point, as in `7,5s`. It's refused where it could be something else: with no figure before it, with too many after it (`1.200ft`, `15,10M`), or as a comma in the only range of a light with several colors (`WR 15,9M`). With one color, `15,9M` is 15.9 miles.
- **Any sector that's just as an example has it** is called made up, beside the answer too, even in a list of her own.
- **An old link** doesn't say whose its lists are. They all show, and one is taken for an example's if it's the same as one and suits its light. If its entry is one that's refused today, it opens with that entry in the field, beside the reason.
- **A refusal** calls a period too short only if a longer one would do, so `LFl(30) 60s` is told that its flashes don't fit in 120 s. Any blank or invisible character in a description counts as a space.
- **After a signal,** a light's color, period, height or range is refused. So are `(U)` and `(occas)`, which could be the signal's. The other remarks and the arrangement may still follow. A signal's Morse code is one letter, and a fog signal's count and period have no upper limit.
- **Lamps with no arrangement** are drawn on a slant, and the explanation says that it's made up. Lamps and lights are always drawn apart, though real ones merge at a distance.
- **From the deck,** a light with no height goes below the rest, and lights of one height go in the order of their numbers. While a light needs sectors or mending on her bearing, the caption names it, even if she sees another. A light that's below the horizon is "No light in sight", whatever its range.
- **On the chart,** light 1 glows, light 2 is striped and light 3 is dotted. If they have more than 32 different limits between them, the limits keep their lines but lose their labels.
- **Picking an example** replaces all three lists of sectors, including any whose light has been deleted.
- **Limits:** an entry of 240 characters, a light's period up to 120 s, ranges up to 99 M, eyes from 1 to 50 m, and 16 sectors for each light. The ship stays on the chart, which extends a little past the farthest light's range.

## The code

- `site/src/rules/` has the rules, with no vars or views. Start with `sight.stet`, `rhythm.stet` and `notation.stet`, which are about one light. `entry.stet` and `station.stet` put several together. `definition.stet` says what each character means, and `proofs/pattern.stet` why the rhythms meet that. `lengths.stet` gives a light its typed lengths, once `flaw.stet` has checked them.
- `site/src/` has the state: what was typed, the ship, the clock and the address.
- `site/src/views/` has a file for each part of the page, with its styles and page tests beside it.

It uses Stet's look, icons and toasts. It leaves out extra/zoomable, since dragging the chart moves the ship and the scale follows the light, and extra/data_table, since the sectors are a short form and not a table to sort or search. It leaves out widgets/tabs for the lights, since the point is to compare them, and a tab would hide a row that needs mending.
