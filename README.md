# The Wandering Border

This is an atlas of an invented river, from 1700 to 2000. Aldermark and Serrava agreed that their
border follows the Wend when it creeps, and stays put when it jumps. You can pan along the valley,
slide through the years, and find what comes of that: oxbow lakes, dry bridges, and farms and
villages stranded on the wrong bank. It's a page of HTML and SVG, written in Stet.

## Running it

You need Node 22.15 or later. The tests need Chromium, the only browser that the page has been tried
in.

    stet run --watch    # serves the page, and prints its address
    stet release        # writes the site to site/dist
    stet prove --thorough && stet test --thorough --scripts

Open the printed address with `?valley=1&year=1741&story=Eelsby` on the end. A valley takes about
two seconds to work out, and then the line under Eelsby's name reads "1741: Aldermark, stranded on
the south bank". Press `,` to go back a year, and the village is on the north bank again.

- Drag the map or its inset, and zoom with the wheel, a pinch or the buttons. The arrow keys move
  the map while it has the focus.
- Slide or play the years. `P` plays, and `,` and `.` step by a year.
- Tap anything for its story, and tap a chapter to go to its year. `S` pins the middle of the view.
- The index searches and sorts the places. With the panel's lists, it leads to every story by
  keyboard.
- "Another valley" runs a different river. The address holds the valley, the year and the open story
  or spot, so you can send it to a friend.

## What's proved, and what's only tested

These are proved for every valley and year, of any run that doesn't panic or hang.

- **Countries.** A place or a spot has exactly one country in each year. Its story has the country
  and bank that the map gives, and is handed just the causes and whole floods that the map shows. A
  spot's numbers, as the address has them, read back as that spot.
- **The border.** It starts as the whole river. Its floating stretches keep to midstream as the
  river creeps, and creeping moves no stone. Untangling only drops whole rings that it finds
  needless. A cutoff changes no point's country.
- **Signs.** A sign moves or fades just while the river covers its site. One that moves is on dry
  ground, within the distances below, in its own country and on its own bank.
- **Lakes and bridges.** The lakes are just the loops that were cut off. A lake's or a bridge's
  story has water in just the years that the map does, and the point that the map goes to for a lake
  with water is in that water.
- **Lakes' names.** A name that's written fits its line, is on the sheet and by its own water, and
  is clear of the water, the countries' names and other lakes' names.
- **Scraps.** Joining patches of ground into scraps loses none, adds none and mixes no countries. A
  point that isn't stranded is given no scrap, and choosing a scrap only pins a spot inside it.
- **Lists.** Each list of places, lakes or bridges has just those that belong in it, once each. A
  country's list of scraps has just those of a hectare or more, largest first.

That a stranded point has a scrap of its own country is checked on every call. The rest is only
tested, on a handful of valleys:

- The geometry, which the claims share with the code, is tested against models in whole numbers.
- The words, the drawing, the taps, the controls and the address are tested by reading the page
  back, often in all 301 years. So is that the page hands the proved rules the right year and place.
  The stories and the drawing may differ by 10 cm, since paths are rounded.
- How the river moves, how lakes silt up, and where bridges are built are tested. So is which rings
  are needless, and with it that no ground is painted for both countries, and that dry ground keeps
  its country.
- No lake covers a farm's or a village's site in any year of valleys 1, 2, 3 and 10.
- Searches check that a sign takes the nearest ground that will do, and that a lake's name is only
  left off for want of room. That a name is clear of the places and doesn't jitter is tested too,
  and its letters are read back only in Liberation Serif.
- Cutting the ground into patches, which of them join, and every area are tested against fine scans.

The hills, woods and fields were only looked at.

## The rules

### The border

The border is a line of posts, each either afloat in midstream or set in stone. In 1700 it's the
whole river. Each year then has three steps, and nothing else changes it.

1. **The river creeps** a short way, by Howard and Knutson's model, tuned for looks. Each floating
   stretch goes with it, cuts no corner, and spreads by no more than a post or two. The stones and
   the lines between them stay put. Where the border leaves the river, it trails new stones, which
   are set in last year's midstream.
2. **The border is untangled,** which sets no stone afloat. Where it has run into old stones, both
   lines go, since the same country is on each side. A pocket that this closes off is an enclave. A
   pocket that's all under water is washed away, even by a stretch of river that isn't the border.
3. **Narrow necks are cut.** The posts in the abandoned bed turn to stone, and no post moves. Just
   the ground inside the loop changes bank, and none changes country. The new channel isn't the
   border, and carries none as it creeps, even across old stones. It can still strand a farm, or
   bring one home.

So ground that's dry in two years running keeps its country. Away from stones, ground changes
country just when the floating border creeps across it.

### Places, spots and their stories

A *place* is a farm or a village. It's one point, so the border can't divide it. A *spot* is any
point of the sheet, edges included, in whole meters from its northwest corner. Each belongs to
exactly one country in every year, even under water. It's *stranded* just when it's on the other
country's bank, and not because the other country lies all round it.

A story matches the map, year for year. It's told in chapters, each a run of years with the same
country and bank. Each chapter after the first gives just the causes that its first year shows:
midstream creeping across the site, a change of country, and each loop cut off round it. Under
water, the country can change without midstream crossing, when a pocket is washed away or the border
swings beside its last stone. The story then says that the border shifts.

A *flood* is an unbroken run of years under water, and is told once and whole. If the bank or the
country changes during it, it's told with the first such change, unless it was under way in 1700.
Any other flood ends the passage of the chapter in which it starts, earliest first. In just those
years, the line under the story's name ends with "(under water)".

Only the river floods a place, since places are sited clear of the lakes. A place is rebuilt on the
same site, and its anecdotes are invented. A spot has no anecdotes and is never rebuilt. Lakes flood
it too, and an unbroken run of river and lake is one flood.

Places and roads are sited with hindsight, so a valley is more eventful than chance would make it.
No two places, lakes or bridges share a name.

### A flooded place's sign

While a place is under water, its sign, name and ring move to the nearest ground that will do, give
or take 10 m. Ripples mark its site, and a village's are wider, to show round its houses. Its
fields, country, bank, scrap and story are still those of its site.

Ground will do if it's on the sheet, in the place's country and on its bank that year, at least 30 m
from the edge of the river and of any lake's open water, and at most 150 m from the site. Where none
will do, the sign stays on its site, faded. Its position depends only on the valley and the year.

Only the sign's middle counts. That can be as near as 10 cm to the border, so the houses can
overhang the border or the water. A sign takes no notice of roads or bridges.

### Lakes and bridges

Each loop that's cut off at least partly on the sheet becomes a lake, and lists the places inside
it. It silts up, loses any pool that the river returns to, and never fills again once it has closed.
It's told as a marsh once it has no water left on the sheet.

A bridge is built over the river. It's over the river while that covers the middle of any of its
three arches. Otherwise it's over a lake if a pool lies under the line through them, and otherwise
it's dry. Its story only says that the river has jumped in the year of the cutoff.

Both stories are told in spells of river, lake or dry ground, which match the map in every year from
the one before the cutoff, or from the bridge's building.

### Names and notes

A lake's name is whole. Its middle is within 200 m of its lake's open water, and no nearer to any
other lake's. Only water on the sheet counts as a lake's own. Every letter is on the sheet, and
clear of the river, the pools, the signs with their ripples, and all other names. A road, a bridge
and its note, the border, a scrap's outline, a pin, or a chosen place's ring and name may still
cross it.

The name follows the shore if it can, and is otherwise straight, at any slant. Older lakes choose
first. A name stays put until its position will no longer do, and then takes one that will last. In
a closing gap it's kept while it fits, even if it has to move often. Its position depends only on
the valley and the year.

Where no position will do, the name is left off for that year, and the lake can still be tapped and
is still listed. That happens in about one valley in twenty, as to Widow’s Elbow in 1931–1937 in
valley 1. The search may miss a gap that has under 10 m to spare, or that only a name bent some
other way would fit. The room kept for other names allows for a font nearly a fifth wider than
Times.

A place's name is below its sign, or above if it would hide the ripples. A chosen place or bridge is
ringed, and its name or its "dry bridge" note steps down clear of the ring. Notes change sides of
the road down a row of close bridges, so that they don't run together.

### Scraps and areas

A *scrap* is a whole connected piece of one country's ground on the other's bank, within the sheet,
wet or dry. All such ground is in exactly one scrap, and no other ground is in any. Pieces that only
touch at a point, or by an opening of under 5 micrometers, are separate. A stranded place's or
spot's story outlines its scrap, gives the area, and links to the other places in it, in order of
name.

"This year" gives the tally, which is the net change over the sheet since 1700. A country's total
there counts all of its scraps, and its list has those of a hectare or more, largest first. Choosing
one pins a spot far from its edges, which is dry if any is, looking meter by meter. Every area is
that of the ground that the map shows, and is rounded to the hectare only to be shown.

### Taps and the view

A tap on a place, its ripples, a lake or a bridge opens its story. A tap on a deck opens the bridge,
even where a name crosses it, unless a sign or ripples are there. A tap anywhere else pins that
spot, and so does one on the river, even over an old lake's bed. A double click is a tap that also
zooms.

Choosing a lake from a list, a link or the address brings some of that year's open water into view,
clear of the river and the controls. A lake with no water is shown by the middle of its loop. The
map isn't fitted again when the window changes shape.

## The code

| In site/src | What's there |
|-|-|
| rules/ | The rules and their claims, with no vars or views. atlas.stet gathers a valley. frontier.stet and treaty.stet have the border, story.stet and telling.stet the stories, signs.stet the flooded signs, and land.stet the scraps. drawing.stet and kinds.stet have the map's sizes. |
| rules/lake_names/ | The placing of the lakes' names. planner.stet opens by saying how its files fit together. |
| state/ | The open valley, the year, the camera, and the open story with its scrap. |
| map/ | The layers of the map. map.stet stacks them, and taps.stet says what takes a tap. |
| panel/ | The stories, the lists, the key and the index. |
| tests/ | The tests that open the page, in files named for the rules above, and their helpers. A rule's other tests are beside it in rules/. |

The page uses Stet's look, extra/zoomable, extra/data_table, icons, and the dialog, tabs and
shortcuts widgets. It leaves out extra/panes, since the text has one good width and goes under the
map on a phone. It has no combobox, since the index's table has a search, and no tooltips, since the
map's names are printed on it. It doesn't need extra/gestures, since extra/zoomable gives no click
after a drag or a pinch.
