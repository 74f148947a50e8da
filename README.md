# The Wandering Border

An atlas of an invented river, from 1700 to 2000. Aldermark and Serrava agreed that their border
follows the Wend when it creeps, and stays put when it jumps. The page lets the river meander for
three centuries, and maps what comes of that: oxbow lakes, dry bridges, and farms and villages
stranded on the wrong bank.

It's made of HTML and SVG, and written in Stet. Stet's pages are experimental, and this one has only
been tried in Chromium.

## Using it

    stet run --watch    # serves the page, and prints its address
    stet release        # writes the site to site/dist
    stet prove --thorough && stet test --thorough --scripts

These need Node 22.15 or later, and the tests need Chromium.

- **Drag** the map, and zoom with the wheel, a pinch or the buttons. The inset moves along the valley.
- **Slide or play** the years. `P` plays, and `,` and `.` step by a year.
- **Tap** a farm, a village, a lake or a bridge for its story, and tap a chapter to go to its year.
  A chosen place is ringed, and its name steps down clear of the ring, as does a dry bridge's note.
- The **Index** searches and sorts the places. With the panel's lists, it's the way in by keyboard.
- **Another valley** runs a different river, which takes about two seconds. The address holds the
  valley, the year and the open story, so it can be sent to a friend.

## The rules

### Each farm belongs to exactly one country in every year

A farm is one point, so the border can't divide it. It keeps a country even while it's under water.

- **Proved:** each year from 1700 to 2000 is in exactly one chapter of a place's history, and a
  chapter names one country.
- **Only tested:** a border that has crossed itself is untangled so that no ground is claimed twice,
  and the map paints all of the sheet in exactly one country's color.

### The border moves with erosion, and keeps its old course at a cutoff

The border is a line of posts. Each is either afloat in midstream or set in stone.

- **Proved:** cutting off a loop moves no post, and changes no point's country. Just the posts in the
  abandoned bed turn to stone. In the step in which the river creeps, each post that's afloat goes
  with it, and each stone stays.
- **Only tested:** the steps on either side of that one, which add posts, respace them and untangle
  the border. For 200 points in each of four valleys, in every year, dry ground never changes country,
  and ground that a border stretch of river creeps across joins the country of its new bank.

### A farm's written history matches the map, year for year

- **Proved:** in each year of each chapter, the chapter's country and bank are those that the year's
  border and river give for that spot. The places counted as stranded in a year are just those that
  its border and river strand. There's one passage for each chapter.
- **Only tested:** the geometry that says which side of a line a point is on, which those claims
  share with the code, the wording of the passages, and the drawing. One page test reads the drawn
  shapes back in all 301 years, with geometry of its own, and compares them with one farm's story.

### A story has a place under water in just the years that the map does

A flood is an unbroken run of years in which the river covers a farm or a village, and each is told
exactly once. If the place changes bank or country during a flood, it's told with the first such
change. Any other goes at the end of the passage of the chapter in which it falls, earliest first.
In just those years, the line under the place's name ends with "(under water)".

- **Proved:** each passage is given a list of floods to tell. A year in which the river covers the
  place is on exactly one passage's list, and a dry year is on none. Each flood that's listed is a
  whole run, and never a piece of one.
- **Only tested:** that each listed flood becomes one sentence, which passage it goes in and where,
  the year's line, and the geometry that says whether the river covers a point, which the claims
  share with the code and the map. Tests read the floods back from the words, for every place in
  three valleys, and for rivers that come and go at random.

The proofs say nothing of a run that panics or never ends. Lakes, bridges, the controls and the
address are only tested. The hills, woods and fields were only looked at.

## Where the brief was silent

- The channel that a cutoff opens lies inside one country, so it isn't the border. It moves no border
  as it creeps, even across old stones, and can strand a farm or bring one home that way.
- Where the border leaves the river, it trails stones behind it as the river creeps away.
- When a creeping stretch of border runs into old stones, both lines go, since the same country is
  then on each side. A pocket that this closes off is an enclave, unless it's all under water.
- A farm that the river crosses is rebuilt on the same spot. The anecdotes are invented.
- The river follows Howard and Knutson's model, tuned for looks. Farms and roads are sited with
  hindsight, so the valley is more eventful than chance would make it.

## The code

| In site/src | |
|-|-|
| rules/ | The river, the treaty and the histories, with no vars or views. Start at frontier.stet and story.stet |
| state/ | The open valley, the year, the camera and the open story |
| map/ | The layers of the map |
| panel/ | The stories, the lists, the key and the index |

It uses Stet's look, extra/zoomable, extra/data_table, icons, and the dialog, tabs and shortcuts
widgets. It leaves out extra/panes, since the text has one good width and goes under the map on a
phone. It has no combobox, since the index's table has a search, and no tooltips, since the map's
names are printed on it.
