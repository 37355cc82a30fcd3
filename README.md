# Lighthouse Notation Explained

A web page that decodes a chart's light description, such as `Fl(3) WRG 15s 21m 15-11M`. It explains each part, blinks the rhythm, and says what you'd see from a ship that you drag round the light. It's for learning, and not for navigation.

1. Type the description as the chart has it, or pick an example.
2. Copy the bearings of its colored sectors.
3. Drag the ship, or use the sliders, and set your height of eye.

The address keeps the light and the ship, so you can reload the page or send the link.

It reads F, Fl, LFl, FFl, Oc, Iso, Q, VQ, UQ, IQ, IVQ, IUQ, Mo and Al, with groups such as `Fl(2+1)` and `Q(6)+LFl`, eight colors, heights in meters or feet, and the remarks Dir, Aero, (occas), (priv) and (U). It refuses several lamps in one description (`2F.R(vert)`), and alternating groups (`Al.Fl(2)WR`), whose order of colors a chart doesn't give.

It's written in Stet, whose pages are experimental, and has been tried only in Chromium. It needs Node 22.15 or later to build, and no server to run.

    stet run --watch    # serves it at http://127.0.0.1:8080
    stet test           # runs the tests
    stet prove          # proves the claims
    stet release        # writes the site to site/dist

## The rules that it keeps

**Sector bearings are read from the ship toward the light, including sectors that cross north.**
- Proved: a sector covers just the bearings clockwise from its first limit to its second, wherever north falls. No bearing is in two sectors. In a sector of a light that doesn't alternate, the ship sees that color and no other whenever it reaches her. A light with sectors is obscured just when she's in none of them.
- Only tested: reading the typed bearings, turning a place on the chart into a bearing, and drawing each sector on the side that it's seen from.

**Light and dark intervals add up exactly to the period.**
- Proved: every rhythm's intervals are longer than zero and add up to its period, which is the stated one if there is one. The interval that's looked up for a moment is the one that the moment falls in.
- Only tested: that the number and kind of flashes match the description, which periods are refused as too short or long, and that the page keeps time.

**Visibility uses the shorter of the stated range and the horizon range.**
- Proved: a color is never found to be in sight beyond either range. When a color is out of reach, it's found to be too faint, below the horizon or both according to which of them the ship is beyond. Climbing never brings the horizon closer.
- Only tested: which stated range belongs to which color, that the horizon range matches the textbook formula, and the sentences that report all this.

**Assumed flash lengths are labeled.**
- Proved: every rhythm gets a label, except that of a steady light, or of an isophase light with a stated period, whose lengths follow from the chart.
- Only tested: that the page shows the label.

Reading a description is only tested, on examples, on mistakes and on generated text. The page tests read back the figures, the wording and the main drawings.

## What the brief left open

- **`15-11M` for three colors** gives only the longest and the shortest range. White gets 15 and green 11. Red is somewhere between, so it's counted on only to 11, and from there to 15 it's "too faint to count on". Other colors are ranked as in `color.stet`. With `15/12/11M`, the ranges follow the order of the colors.
- **The horizon range** is 2.08 × (√lamp + √eye) miles, with heights in meters, rounded down to a tenth. Some books use 2.03 or 2.07. A light is in sight at exactly its limit.
- **A shared limit** belongs to the sector that starts there, and the page warns that a real light is uncertain on it.
- **A sector that overlaps an earlier one,** or has a color that the description lacks, is left out, and the answer says so.
- **With no sectors,** a light of one color, or an alternating one, shows all round. Any other asks for its bearings.
- **A missing height or range** isn't made up, and the answer becomes "if it reaches you". A missing period is assumed, and labeled.
- **An example's sectors** step aside when a light of other colors is typed. Sectors that you've edited always stay.
- **Limits:** periods up to 120 s, ranges up to 99 M, eyes from 1 to 50 m, and 16 sectors. The ship stays on the chart, which extends a little past the light's range.

## The code

- `site/src/rules/` has the rules, with no vars or views. Start with `sight.stet`, `rhythm.stet` and `notation.stet`.
- `site/src/` has the state: what was typed, the ship, the clock and the address.
- `site/src/views/` has a file for each part of the page, with its styles and page tests beside it.

It uses Stet's look, icons and toasts. It leaves out extra/zoomable, since dragging the chart moves the ship and the scale follows the light, and extra/data_table, since the sectors are a short form and not a table to sort or search.
