# Reviews

## 2027-01-08, of c02a308

### Bug

**Tapping a bridge can open a flooded neighbor's story.** Open `?valley=405&year=1875&story=Treaty%20Bridge`,
close the story, and tap the middle of that bridge, the dry one just east of Wendham.

- **Right:** Treaty Bridge's story opens. README.md says that tapping a bridge gives its story, and
  the bridge is in plain view, with nothing drawn over its middle. The same tap works in 1850.
- **Seen:** Wendham's story opens. About 95% of the deck answers for Wendham, whose sign has moved
  ashore, though its houses are well clear of the bridge.
- **Also seen** at the middle of Drovers’ Bridge in the usual valley (`?valley=1&year=1940`), which
  opens Ca’ Oca, and of Ponte Stretto (`?valley=10&year=1965`), which opens Ash Croft. In both, the
  farm's name also crosses the bridge and its "dry bridge" note. The panel's lists still lead to
  these bridges.

### For the owner to decide

1. **Should a flooded farm's sign stand in the other country?** It can, as README.md allows, and then
   the map seems to contradict the story. At `?valley=2&year=1950&story=Corte%20Gazza`, the line is
   "Serrava, on the south bank (under water)", but the house stands in a hatched scrap of Aldermark,
   as it does for 54 years. Only its color and its ripples say otherwise. This happens to 129 places
   in 70 of valleys 0 to 99, and for 94 years to Holly Garth in valley 53. It never does in valley 1.
2. **Should the map be fitted again when the window changes shape?** Open `?story=Osierwick` at
   844 × 390, and turn the phone upright. The top quarter of the frame is then blank.
3. **Should it be tested that no farm or village lies in a lake?** Their stories and signs only
   count the river, so one that did would be told as dry. Nothing proves or tests it. I found none.

### What I tried, and found right

- **The built page, in Chromium, in all 301 years of seven valleys** (1, 2, 3, 7, 23, 500 and
  4294967295), with geometry of my own on the drawn paths. Every place's country, bank and floods
  agree between the map and its story, as do the lists of stranded places. Just the flooded signs
  move, each to the nearest ground that will do.
- **What's under the middle of each sign, set of ripples and bridge,** in every year of valleys 1
  to 3. Only Drovers’ Bridge was wrong, in 1938–1942.
- **The rules, in a scratch program, for valleys 0 to 607:** every place's story, 30 random spots
  each, every year's signs, and samples of the scraps and their entries. There was no panic, no
  change without a cause, no lake that filled again, and no faded sign. The longest move was 121 m.
  In valleys 0 to 1599, no place that was dry in two years running changed country.
- **The controls:** doing things twice, Back and Forward while playing and while a valley loads, bad and
  extreme addresses, the sheet's corners, the index's search and its keys, the last year, and touch
  at a phone's size. I had no real phone, and no other browser.

## 2027-01-08, a second review, of c046984

The code is the same as above, so that bug and those questions still stand.

### Bugs

1. **The map can put one lake's name on another lake.** Open `?valley=3&year=1970&story=Dead%20Arm`,
   close the story, and look just north of Nethercote.
   - **Right:** a lake's name is by its own water, since that's how a reader tells which lake is
     which. README.md allows a name to fall under a road or the river, but not to label another lake.
   - **Seen:** "Dead Arm" is lettered along the shore of a big lake, and tapping that water opens
     Horseshoe Lake. All that's left of Dead Arm's water is a sliver by Barley Farm, over 500 m away
     and across the river. It's so in 1964–1976.
   - **Also seen** at `?valley=33&year=1950&story=Lost%20Reach`, whose name runs across Kettle Lake
     for 79 years. In 15 of valleys 0 to 99, though not in valley 1, some lake's name comes to be at
     least 400 m from its own water and within 160 m of another's.
2. **A lake's name can lose its first and last letters.** Open
   `?valley=500&year=1980&story=Halfmoon%20Lake`.
   - **Right:** the map says "Halfmoon Lake", as the story does. Nothing is drawn over the name.
   - **Seen:** it says "alfmoon Lak". `?valley=61&year=1710&story=Horseshoe%20Lake` has "Horseshoe
     Lak". It's rare in this machine's font, and I couldn't try the page's first choices of font.

### For the owner to decide

1. **Should a lake's name keep clear of other names, and of the river?** At `?valley=10&year=1980`,
   "Sedge Mere" is printed on top of "Bittern Mere", which can't be read. At `?valley=8&year=1750`,
   "Bramble Garth" hides half of "Teal Water". README.md doesn't mention these. The gap that it does
   name is common: the river hides most of "Sickle Mere" at `?valley=2&year=1860`.
2. **Should choosing a lake bring its water into view?** The map goes to the middle of the loop. At
   844 × 390, `?valley=153&year=1985&story=Lago%20Muto` says "A lake", and shows only its dry bed.
   When zoomed right in, 3 of the 11 lakes in the opening page's list show none of their water.

### What I tried, and found right

- **Lakes and bridges, in a scratch program, for valleys 0 to 1205.** There was no panic, no place
  in a lake, and no bridge built off the river. Every place that a cutoff lists has a chapter that
  starts in that year. Beside the stones that vanish, I found no ground that changed country while
  it was dry in both years.
- **Each place's causes against the border's line,** in valleys 0 to 199. Ten were doubtful. I looked
  at four on the map, and each was at the very end of a floating stretch, where its words are fair.
- **Scraps, in valleys 0 to 59:** the sheet's east and west edges in every year, and every entry of
  the list in every seventh year. Each led to the right scrap, and none was slow.
- **What a tap finds on names, houses, decks and open water,** in every twentieth year of valleys 1
  to 20. No farm or village loses much of its house or name to a neighbor. Lakes and bridges can, to
  a sign or a name that's on or beside them, as in the first review.
- **The page:** the index's sorting, a straight apostrophe in its search, and Tab through all 120
  places; the scale bar, the inset and the slider's ticks against the map; dark mode and forced
  colors; memory over 20 valleys in a row; and 600 random clicks and keys, with no error. I used
  only headless Chromium.
