# Reviews

## 2027-01-08, of c02a308

### Bug

**Tapping a bridge can open a flooded neighbor's story.** Open `?valley=405&year=1875&story=Treaty%20Bridge`,
close the story, and tap the middle of that bridge, the dry one just east of Wendham.

- **Right:** Treaty Bridge's story opens. README.md says that tapping a bridge gives its story, and
  the bridge is in plain view, with nothing drawn over its middle. The same tap works in 1850.
- **Seen:** Wendham's story opens. About 95% of the deck answers for Wendham, whose sign has moved
  ashore, though its houses are well clear of the bridge.
- **Also seen** at the middle of Drovers’ Bridge in the usual valley (`?valley=1&year=1940`), which
  opens Ca’ Oca, and of Ponte Stretto (`?valley=10&year=1965`), which opens Ash Croft. In both, the
  farm's name also crosses the bridge and its "dry bridge" note. The panel's lists still lead to
  these bridges.

### For the owner to decide

1. **Should a flooded farm's sign stand in the other country?** It can, as README.md allows, and then
   the map seems to contradict the story. At `?valley=2&year=1950&story=Corte%20Gazza`, the line is
   "Serrava, on the south bank (under water)", but the house stands in a hatched scrap of Aldermark,
   as it does for 54 years. Only its color and its ripples say otherwise. This happens to 129 places
   in 70 of valleys 0 to 99, and for 94 years to Holly Garth in valley 53. It never does in valley 1.
2. **Should the map be fitted again when the window changes shape?** Open `?story=Osierwick` at
   844 × 390, and turn the phone upright. The top quarter of the frame is then blank.
3. **Should it be tested that no farm or village lies in a lake?** Their stories and signs only
   count the river, so one that did would be told as dry. Nothing proves or tests it. I found none.

### What I tried, and found right

- **The built page, in Chromium, in all 301 years of seven valleys** (1, 2, 3, 7, 23, 500 and
  4294967295), with geometry of my own on the drawn paths. Every place's country, bank and floods
  agree between the map and its story, as do the lists of stranded places. Just the flooded signs
  move, each to the nearest ground that will do.
- **What's under the middle of each sign, set of ripples and bridge,** in every year of valleys 1
  to 3. Only Drovers’ Bridge was wrong, in 1938–1942.
- **The rules, in a scratch program, for valleys 0 to 607:** every place's story, 30 random spots
  each, every year's signs, and samples of the scraps and their entries. There was no panic, no
  change without a cause, no lake that filled again, and no faded sign. The longest move was 121 m.
  In valleys 0 to 1599, no place that was dry in two years running changed country.
- **The controls:** doing things twice, Back and Forward while playing and while a valley loads, bad and
  extreme addresses, the sheet's corners, the index's search and its keys, the last year, and touch
  at a phone's size. I had no real phone, and no other browser.
