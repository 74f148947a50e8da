# The Wandering Border

An atlas of an invented river, from 1700 to 2000. Aldermark and Serrava agreed that their border
follows the Wend when it creeps, and stays put when it jumps. The page lets the river meander for
three centuries, and maps what comes of that: oxbow lakes, dry bridges, and farms and villages
stranded on the wrong bank.

It's made of HTML and SVG, and written in Stet. Stet's pages are experimental, and this one has only
been tried in Chromium.

## Using it

    stet run --watch    # serves the page, and prints its address
    stet release        # writes the site to site/dist
    stet prove --thorough && stet test --thorough --scripts

These need Node 22.15 or later, and the tests need Chromium.

- **Drag** the map, and zoom with the wheel, a pinch or the buttons. The inset moves along the valley.
- **Slide or play** the years. `P` plays, and `,` and `.` step by a year.
- **Tap** a farm, a village, a lake or a bridge for its story, and tap a chapter to go to its year.
  A chosen place is ringed, and its name steps down clear of the ring, as does a dry bridge's note.
  A flooded place's sign stands ashore, and the ripples on its site open the same story. A tap on a
  bridge's deck opens the bridge, even where a name crosses it, unless a sign or ripples are there.
- **Choosing a lake** from a list, a link or the address brings some of that year's open water into
  view. A lake with no water is shown by the middle of its loop.
- **Tap anywhere else,** the river included, to pin that spot and read its story. `S` pins the middle
  of the view, which the arrow keys move while the map has the focus.
- **This year** gives the tally since 1700, and each country's scraps on the wrong bank. Choosing a
  scrap pins a spot in it. A stranded place's or spot's story outlines its scrap, gives the area,
  and links to the other places in it.
- The **Index** searches and sorts the places. With the panel's lists, it leads to every story by
  keyboard.
- **Another valley** runs a different river, which takes about two seconds. The address holds the
  valley, the year and the open story or spot, so it can be sent to a friend.

## The rules

The proofs are about the values that the page is drawn from, and cover every valley. They stop at
four things, which are only tested:

- **The geometry:** which side of a line a point is on, where lines cross, how far apart things are,
  whether two touch, and whether water or a scrap covers a point. The claims share it with the code.
  It's tested against models in whole numbers, and against the drawn shapes.
- **The wiring:** that the page hands the proved rules the right year, place, river and lakes.
- **The words** that a story's chapters, causes, floods and spells are put into.
- **The drawing.** Page tests read the stories and the paths back, with geometry of their own, in
  all 301 years: every farm and village of valleys 1 and 25, and every lake and bridge of 1 and 41.

The proofs also say nothing of a run that panics or never ends.

### Each farm belongs to exactly one country in every year

A farm is one point, so the border can't divide it. It keeps a country even while it's under water.
Its history is told in chapters, each a run of years with the same country and bank.

- **Proved:** each year from 1700 to 2000 is in exactly one chapter of a place's history, and a
  chapter names one country.
- **Only tested:** a border that has crossed itself is untangled so that no ground is claimed twice,
  and the map paints all of the sheet in exactly one country's color.

### The border moves with erosion, and keeps its old course at a cutoff

The border is a line of posts. Each is either afloat in midstream or set in stone. A year has three
steps: the river creeps, the border is untangled where it has crossed itself, and any loops are cut
off.

- **Proved, of every year that an atlas holds:**
  - In 1700, the whole river is the border. After that, those three steps are all that changes it.
  - Between two floating posts, the border is the middle of the stream, and cuts no corner.
  - As the river creeps, each floating stretch of border goes with it, and spreads along it by no
    more than a post or two. The stones and the lines between them stay put, and new stones are only
    set in last year's midstream.
  - Untangling sets no stone afloat. It drops a post only with a whole ring that it finds to be
    under water, or to have one country on both sides.
  - The cutoffs move no post, and change no point's country. Only posts in the abandoned beds turn
    to stone, and each loop puts just the ground inside it on the other bank.
- **Only tested:** that a year's creep is short, that a narrow neck is cut, and where untangling
  cuts and rejoins the border, and which rings it finds needless. So it's only tested that ground
  that's dry in two years running keeps its country, and that away from stones, ground changes
  country just when the floating border creeps across it. The tests follow 300 lines across the
  sheet through every year of four valleys, and also sample four valleys at 200 points.

### A farm's written history matches the map, year for year

- **Proved:** in each year of each chapter, the chapter's country and bank are those that the year's
  border and river give for the place's site, and for the ground under the middle of its sign. The
  places counted as stranded in a year are just those that its border and river strand. Each chapter
  has one passage of text.
- **Proved:** each passage after the first is given just the causes that its first year shows:
  midstream creeping across the site, a change from one named country to the other, and a jump for
  each lake that was cut off round the site.
- **Only tested:** the sentence for each cause, for every change in six valleys, and the totals in
  the summary and under the ribbon.

### A story has a place under water in just the years that the map does

A flood is an unbroken run of years in which the river covers a farm or a village, and each is told
exactly once. If the place changes bank or country during a flood, it's told with the first such
change. Any other goes at the end of the passage of the chapter in which it falls, earliest first.
In just those years, the line under the place's name ends with "(under water)".

- **Proved:** each passage is given a list of floods to tell. A year in which the river covers the
  place is on exactly one passage's list, and a dry year is on none. Each flood that's listed is a
  whole run, and never a piece of one.
- **Only tested:** that each listed flood becomes one sentence, which passage it goes in and where,
  and the year's line. Tests read the floods back from the words, for every place in four valleys,
  and for rivers that come and go at random.
- **Neither proved nor tested:** that no lake ever covers a farm or a village. They're sited clear
  of the lakes, so their stories and signs only count the river's floods.

The river is painted in short straight pieces, on the same course that the stories and the signs
go by. The page tests allow only 10 cm between them, since a path's numbers are rounded.

### A sign only leaves its site in a flood, for dry ground in its own country and on its own bank

While a farm or a village is under water, its sign, name and ring move to the nearest ground that
will do, give or take 10 m, and ripples mark its site. Ground will do if it's on the sheet, in the
place's country and on its bank that year, at least 30 m from the river and from any lake's open
water, and at most 150 m from the site. Where none will do, the sign stays on its site, faded. A
sign's position depends only on the valley and the year.

Only the sign moves. The place's fields, country, bank, scrap and story are still those of its site.

- **Proved:** a sign is only moved or faded in a year in which the river covers its site, and is
  then always one or the other. A moved sign's middle is on the sheet, within 150 m of the site, on
  dry ground, over 30 m from any water, and in the country and on the bank that its story gives.
  The houses that are drawn can still overhang the water or the border.
- **Only tested:** that ground is found whenever some will do, that it's the nearest, and the
  drawing. The search is compared with a fine grid on random shapes, and with a scan round each
  flooded place in every tenth year of three valleys, and in one year in which a sign stays faded.

### A lake's story and a bridge's match the map, year for year

A bridge is over the river if the river covers the middle of any of its three arches. Otherwise it's
over a lake if a pool, as it's drawn, lies under the line through them. Otherwise it's dry.
A lake's or a bridge's story is told in spells, each a run of years of river, lake or dry ground.

- **Proved:** a year's new lakes are just the loops that were cut off in it, at least partly on the
  sheet. Each year from the one before the cutoff is in exactly one spell of a lake's story, which
  has it as a lake just when it has a pool to draw. Each such pool is at least partly on the sheet.
  The year's list has just those lakes, and the places listed as put on the other bank are just
  those inside the loop.
- **Proved:** each year from a bridge's building is in exactly one spell of its story, which names
  what that year's river and lakes put under it. The bridges listed as dry are just those that are,
  and the rest of those that have been built are listed as over water.
- **Proved:** the point that the map is sent to for a lake with water is on the sheet, and in one of
  that year's pools. That it then shows, clear of the river and the controls, is only tested.
- **Only tested:** how a lake silts up, that no pool outlasts the river's return, that a closed lake
  never fills again, that a bridge is built over the river, its years of use, and that its story
  only says that the river has jumped in the year of the cutoff.

### A lake's name is whole, and by its own water

In every year, the middle of a lake's name is within 200 m of that lake's open water on the sheet,
and no nearer to any other lake's. Every letter is on the sheet, and clear of the river, the lakes'
water, the signs with their ripples, and all other names. A road, a bridge and its note, the border,
a scrap's outline, a pin, or a chosen place's ring and name may still cross it.

A name follows its lake's shore if it can, and is otherwise straight, at any slant. It stays put
until its position will no longer do, and then takes one that will last, so it only moves again
soon if its last gap is closing. Its position depends only on the valley and the year.

**Where no position will do, the name is left off for that year.** The lake can still be tapped,
and stays in the lists. That befalls a lake in about one valley in twenty. In the usual valley it's
Widow’s Elbow, a sliver at the sheet's edge, in 1931–1937. A gap may be missed if it has under 10 m
to spare round the name, or if only a name that's bent some other way would fit it. Older lakes
choose first, and the room that's kept for other names allows for a font nearly a fifth wider than
Times.

- **Proved, of each name that's written:** its line is longer than the width that it's drawn to. Its
  middle is within 200 m of its lake's shore on the sheet, and no nearer to another lake's. The room
  that it takes up is on the sheet, and clear of the river, the pools, the countries' names and the
  other lakes' names.
- **Only tested:** that it's clear of the places' signs and names, that it's only left off for want
  of room, that it doesn't jitter, and that the letters are drawn in the room that's kept for them.
  Tests check every other year of eight valleys, and search for room wherever a name is left off.
  They also read the page back in all 301 years of valley 3, but only in Liberation Serif.

### A spot has a story too, by a farm's rules

A spot is any point of the sheet, edges included, in whole meters from its northwest corner. It
belongs to exactly one country in every year, and its story matches the map, water included. It's
under water when the river or a lake's open water covers it, and an unbroken run of both is one
flood. It has no anecdotes, and is never rebuilt.

- **Proved:** all that's proved above of a farm's chapters, causes and floods, with the lakes' water
  counted too. A spot's two numbers, written as the address has them, read back as the same spot.
- **Only tested:** the words, which spot a tap or the key pins, the nearest place, and which
  addresses are ignored. One spot's line is held against the drawn border, river and pools in all
  301 years.

### All ground on the wrong bank is in exactly one scrap, and no other ground is in any

A scrap is a whole connected piece of one country's ground on the other's bank, within the sheet,
wet or dry. Pieces that only touch at a point are separate. A place or a spot is in a scrap just
when its story has it stranded.

The ground on the wrong bank is cut into four-sided patches, and those that share a side are joined.
An opening of under 5 micrometers is taken for rounding, and joins nothing.

- **Proved:** joining the patches loses no ground, adds none and counts none twice, and all of a
  scrap's patches are one country's. A point that isn't stranded is given no scrap to show.
  The places found in a scrap are just those that it holds, each once. Choosing a scrap from the
  year's list only pins a spot in that scrap.
- **Checked on every call:** a stranded point is given a scrap of its own country that holds it.
- **Only tested:** that the patches cover just the ground on the wrong bank and never overlap, so
  that no ground is in two scraps; which of them are joined; the outline; a scrap's name in
  the list; and that its pinned spot is dry if any is. Tests try every place of two valleys in every
  year, and random spots in three. They also compare four valleys' scraps with a scan of the map
  along lines 25 cm apart.

### Every area is that of the ground that the map shows, to the hectare

A country's total counts all of its scraps, and its list has those of a hectare or more, largest
first. The tally is the net change over the sheet since 1700. Areas are rounded only to be shown.

- **Proved:** a country's list has just its scraps that measure a hectare or more, largest first.
- **Only tested:** the measuring, the totals, the tally and the rounding. Page tests measure the
  painted shapes, for the tally and the totals in twelve years of valley 25, and for one scrap's
  outline in each of its 137 years.

### The rest

It's proved that no place, lake or bridge is in one of the year's lists twice. That no two share a
name is only tested, as are the controls, what a tap opens, and the address. The hills, woods and
fields were only looked at. It's tested that dry bridges' notes don't run together.

### Three rules that the owner has settled

- A pocket of one country that's all under water is washed away, even by a stretch of river that
  isn't the border.
- "Stranded" only means on the wrong bank. A place on its own bank isn't stranded, even if the other
  country lies all round it.
- The map isn't fitted again when the window changes shape.

## Where the brief was silent

- The channel that a cutoff opens lies inside one country, so it isn't the border. It carries no
  border with it as it creeps, even across old stones, and can strand a farm or bring one home that
  way. But it does wash away an enclave that's small enough for it to cover.
- Where the border leaves the river, it trails stones behind it as the river creeps away.
- When a creeping stretch of border runs into old stones, both lines go, since the same country is
  then on each side. A pocket that this closes off is an enclave, unless it's all under water.
- A farm that's under water can change country without midstream crossing it, when its pocket is
  washed away, or as the border swings beside its last stone. Its story says that the border shifts.
- A lake at the edge of the sheet is told as a marsh once it has no water left on the sheet.
- A spot that's under water in 1700 has that flood told in its first passage, even if it changes
  bank or country before the flood ends.
- Where the river runs over an old lake's bed, a tap pins the river. A double click zooms, and also
  pins the spot, just as it opens a farm.
- An entry's spot is far from its scrap's edges, and its dry ground is looked for meter by meter. A
  story lists the other places in its scrap by name.
- Notes change sides of the road down a row of close bridges.
- A moved sign's 30 m is measured from the water's edge. The sign takes no notice of roads or
  bridges, and its middle can be as near as 10 cm to the border. Its name goes above it if it would
  hide the ripples, except while it's ringed. A village's ripples are wider, to show round its houses.
- A farm that the river crosses is rebuilt on the same spot. The anecdotes are invented.
- The river follows Howard and Knutson's model, tuned for looks. Farms and roads are sited with
  hindsight, so the valley is more eventful than chance would make it.

## The code

| In site/src | |
|-|-|
| rules/ | The river, the treaty and the histories, with no vars or views. Start at frontier.stet and story.stet. treaty.stet states the border's rules, land.stet leads to the scraps, and signs.stet brings flooded signs ashore |
| rules/lake_names/ | Where the lakes' names are written. Start at planner.stet |
| tests/ | The tests that open the page, in a file for each rule |
| state/ | The open valley, the year, the camera, the open story and its scrap |
| map/ | The layers of the map |
| panel/ | The stories, the lists, the key and the index |

It uses Stet's look, extra/zoomable, extra/data_table, icons, and the dialog, tabs and shortcuts
widgets. It leaves out extra/panes, since the text has one good width and goes under the map on a
phone. It has no combobox, since the index's table has a search, and no tooltips, since the map's
names are printed on it. It doesn't need extra/gestures, since extra/zoomable gives no click after
a drag or a pinch.
