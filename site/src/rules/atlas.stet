// Everything that's known about one valley. The same number always gives the same valley.
import random
import ./bridges { Bridge, build_bridges, lay_roads, spans_what_is_mapped }
import ./centuries
import ./floods
import ./geometry { Point }
import ./lakes { Lake, are_the_loops, find_lakes }
import ./land { Land }
import ./localities { Locality }
import ./places { Place, matches_map, settle }
import ./roads { Road }
import ./scraps { Scrap }
import ./sheet { Year }
import ./signs { Footing }
import ./sites { choose_sites }
import ./spots { Spot }
import ./story { Story, is_true_to }
import ./survey { Survey }

pub type Atlas {
  pub readonly number: u32,
  pub readonly surveys: List<Survey>,
  pub readonly lakes: List<Lake>,
  pub readonly roads: List<Road>,
  pub readonly bridges: List<Bridge>,
  pub readonly places: List<Place>,
}
  claim @surveys.size == sheet.year_count
  // The border follows the river when it creeps, and stays put when it jumps.
  claim centuries.keeps_treaty(@surveys, @number)
  // Each loop that the river leaves is a lake from that year on, and nothing else is.
  claim are_the_loops(@lakes, @surveys)
  // Each bridge's story says what the map has under it, year for year.
  claim every bridge in @bridges { spans_what_is_mapped(bridge, @surveys, @lakes) }
  // Each place's history matches the map, year for year.
  claim every place in @places { matches_map(place, @surveys) }

// Something that has a story. Each Size is an index into one of the atlas's lists.
pub type Subject = place(Size) | lake(Size) | bridge(Size) | spot(Spot)

pub fn Atlas.new(number: u32) -> Atlas {
  surveys = centuries.surveys(number)
  var rng = random.stream(number, 1)
  lakes = find_lakes(surveys, edit rng)
  roads = lay_roads(surveys, edit rng)
  bridges = build_bridges(roads, surveys, lakes, edit rng)
  places = settle(choose_sites(surveys, lakes, roads, edit rng), surveys, edit rng)
  Atlas { number, surveys, lakes, roads, bridges, places }
}

pub fn Atlas.survey(self, year: Year) -> read Survey { @surveys[year - sheet.first_year] }

pub fn Atlas.name(self, subject: Subject) -> Text {
  match subject {
    :place(index) => @places[index].name
    :lake(index) => @lakes[index].name
    :bridge(index) => @bridges[index].name
    :spot(spot) => "Near {@nearest_place(spot.point()).name}"
  }
}

fn Atlas.nearest_place(self, point: Point) -> read Place {
  @places.min_by(place => place.at.distance(point)) else panic("each road has a village")
}

pub fn Atlas.find(self, name: Str) -> Subject? {
  if @places.find_where(place => place.name == name) is some(index) { return :place(index) }
  if @lakes.find_where(lake => lake.name == name) is some(index) { return :lake(index) }
  :bridge(try @bridges.find_where(bridge => bridge.name == name))
}

// What the map is centered on when a subject is chosen.
pub fn Atlas.viewpoint(self, subject: Subject, year: Year) -> Point {
  match subject {
    :place(index) => @places[index].at
    :lake(index) => @lakes[index].viewpoint(@survey(year), year)
    :bridge(index) => @bridges[index].at
    :spot(spot) => spot.point()
  }
}

pub fn Atlas.locality(self, spot: Spot) -> Locality {
  // The spot's history matches the map, year for year.
  claim result is :spot(at, story)
    and identical(at, spot.point())
    and every chapter in story.chapters { is_true_to(chapter, @surveys, at) }

  :spot(spot.point(), Story(@surveys, spot.point()))
}

// The indexes of the places that are on the wrong bank.
pub fn Atlas.stranded(self, year: Year) -> List<Size> {
  // This reads the places' stories, and finds just those that the year's map shows.
  claim every index, place in @places {
    result.has(index) == @survey(year).standing_at(place.at).is_stranded()
  } by {
    // Without this step, the proof takes a long search.
    places.reads_as_mapped(place, @surveys, year)
  }

  claim lists_once(result, @places.size)

  indexes_where(@places, place => place.story.standing_in(year).is_stranded())
}

// Where each place's sign stands.
pub fn Atlas.footings(self, year: Year) -> List<Footing> {
  // That's in the country and on the bank that its story gives.
  claim every index, place in @places {
    @survey(year).standing_at(result[index].sign_at(place.at)) == place.story.standing_in(year)
  } by {
    places.reads_as_mapped(place, @surveys, year)
  }

  signs.footings(@places.map(place => place.at), @survey(year), @lakes, year)
}

// One of those, without the cost of finding the rest.
pub fn Atlas.footing(self, index: Size, year: Year) -> Footing {
  signs.footings([@places[index].at], @survey(year), @lakes, year)[0]
}

// The middle of the stretch of valley that has the most stranded places.
pub fn Atlas.liveliest_point(self, year: Year) -> Point {
  xs = @stranded(year).map(i => @places[i].at.x)
  crowd = xs.map(west => xs.filter(x => west <= x <= west + 900.0)).max_by(group => group.size)
    else return Point(sheet.width / 2.0, sheet.middle)
  Point(crowd.sum() / F64(crowd.size), sheet.middle)
}

pub fn Atlas.open_lakes(self, year: Year) -> List<Size> {
  claim every index, lake in @lakes { result.has(index) == lake.has_water(year) }
  claim lists_once(result, @lakes.size)

  indexes_where(@lakes, lake => lake.has_water(year))
}

pub fn Atlas.dry_bridges(self, year: Year) -> List<Size> {
  claim every index, bridge in @bridges { result.has(index) == (bridge.underneath(year) == :grass) }
  claim lists_once(result, @bridges.size)

  indexes_where(@bridges, bridge => bridge.underneath(year) == :grass)
}

pub fn Atlas.wet_bridges(self, year: Year) -> List<Size> {
  // Each bridge on the map is in one list or the other.
  claim every index, bridge in @bridges {
    result.has(index) == (bridge.built <= year and not @dry_bridges(year).has(index))
  }

  claim lists_once(result, @bridges.size)

  indexes_where(@bridges, bridge => bridge.underneath(year) is some(:river | :lake))
}

// The indexes of all the places. Those that are long stranded come first, by the length of their
// stories.
pub fn Atlas.oddest_first(self) -> List<Size> {
  indexes_where(@places, _ => true).sorted_by(i => {
    story = @places[i].story
    (story.years_stranded() < 50, -story.changes_of_country(), -story.chapters.size)
  })
}

pub fn Atlas.places_inside(self, lake: Lake) -> List<Size> {
  claim every index, place in @places { result.has(index) == geometry.encloses(lake.bed, place.at) }
  claim lists_once(result, @places.size)

  indexes_where(@places, place => lake.encloses(place.at))
}

pub fn Atlas.scrap_at(self, point: Point, year: Year) -> Scrap? {
  spec mapped = @survey(year).standing_at(point)
  claim (result is not none) == mapped.is_stranded()
  claim if result is some(scrap) { scrap.holds(point) and scrap.country == mapped.country }

  standing = @survey(year).standing_at(point)
  if not standing.is_stranded() { return none }
  Land(@survey(year)).scraps
      .first_where(scrap => scrap.country == standing.country and scrap.holds(point))
    else panic("all ground on the wrong bank is in a scrap")
}

// Where a reader who chooses one of the year's scraps is taken.
pub fn Atlas.spot_in(self, scrap: Scrap, year: Year) -> Spot? {
  scrap.best_spot(at => floods.is_under_water(at, @survey(year), @lakes, year))
}

pub fn Atlas.places_in(self, scrap: Scrap) -> List<Size> {
  claim every index, place in @places { result.has(index) == scrap.holds(place.at) }
  claim lists_once(result, @places.size)

  indexes_where(@places, place => scrap.holds(place.at))
}

// Whether each index is that of an item, and none comes twice, so that the list's size counts them.
spec fn lists_once(indexes: [Size], item_count: Int) -> Bool {
  every later, index in indexes {
    index < item_count and every earlier in 0..later { indexes[earlier] < index }
  }
}

fn indexes_where<T>(items: [T], is_wanted: fn(T) -> Bool) -> List<Size> {
  claim every index, item in items { result.has(index) == is_wanted(item) }
  claim lists_once(result, items.size)

  var found = List<Size>()
  for index, item in items {
    if is_wanted(item) { found.push(index) }
  }

  found
}
