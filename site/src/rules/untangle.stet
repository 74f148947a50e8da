// When the border creeps into an older stretch of itself, it crosses it. The ground beyond already
// belongs to the advancing country, so both lines there have nothing left to divide. This removes
// them, and keeps as an enclave any pocket that they closed off.
import ./frontier { Post, Ring }
import ./geometry { Point }
import ./meander

// A post, and the index of the link that comes after it in its ring.
data Link { post: Post, at: Point, next: Size }

// A point where the edges that start at two links cross.
data Crossing { first: Size, second: Size, at: Point }

pub fn untangled(rings: [Ring], river: [Point]) -> List<Ring> {
  proved require every ring in rings { ring.all(post => post.fits(river.size)) }
  claim every ring in result { ring.all(post => post.fits(river.size)) }

  var links = linked(rings, river)
  join_stretches(edit links)
  crossings = find_crossings(links)
  reconnect(edit links, crossings)

  cycles = trace_cycles(links)
  outlines = cycles.map(cycle => cycle.map(i => links[i].at))
  var kept = List<Ring>()
  for c, outline in outlines {
    // A pocket that lies wholly under the river has no land in it.
    if cycles[c].all(i => links[i].is_under(river)) and has_wet_sides(outline, river) { continue }
    if divides_countries(outline, outlines) { kept.push(cycles[c].map(i => links[i].post)) }
  }

  kept
}

fn Link.is_under(self, river: [Point]) -> Bool { @post is :afloat(_) or meander.covers(river, @at) }

fn has_wet_sides(outline: [Point], river: [Point]) -> Bool {
  for i, corner in outline {
    if not meander.covers_line(river, corner, outline[(i + 1) % outline.size]) { return false }
  }

  true
}

fn linked(rings: [Ring], river: [Point]) -> List<Link> {
  proved require every ring in rings { ring.all(post => post.fits(river.size)) }
  claim result.all(link => link.post.fits(river.size))

  var links = List<Link>()
  for ring in rings {
    start = links.size
    for i, post in ring {
      links.push(Link { post, at: post.place(river), next: start + (i + 1) % ring.size })
    }
  }

  links
}

// Where one floating stretch ends at the node at which another begins, the river has worn away the
// last of the land between them. They become one, and what lies behind becomes an enclave.
fn join_stretches(edit links: List<Link>) {
  claim links.size == old links.size
  claim every i, link in links { identical(link.post, (old links)[i].post) }

  var ends = Map<Size, Size>()
  for i, link in links {
    if link.post is :afloat(node) and links[link.next].post is :stone(_) { ends[node] = i }
  }

  for stone in 0..links.size {
    start = links[stone].next
    if links[stone].post is not :stone(_) { continue }
    :afloat(node) = links[start].post else continue
    end = ends.get(node) else continue
    if end == start { continue }

    links[stone].next = links[end].next
    links[end].next = replace(edit links[start].next, start)
  }
}

// Sweeps from west to east, so that each edge is only compared with those beside it.
fn find_crossings(links: [Link]) -> List<Crossing> {
  west_ends = links.map(link => min(link.at.x, links[link.next].at.x))
  var order: List<Size> = List.filled_by(links.size, i => i), crossings = List<Crossing>()
  order.sort_with((i, j) => west_ends[i] < west_ends[j])
  for position, first in order {
    (a, b) = (links[first].at, links[links[first].next].at)
    east_end = max(a.x, b.x)
    for later in position + 1..order.size {
      second = order[later]
      if west_ends[second] > east_end { break }
      (c, d) = (links[second].at, links[links[second].next].at)
      if geometry.crossing(a, b, c, d) is some(at) and b != c and d != a {
        crossings.push(Crossing { first, second, at })
      }
    }
  }

  crossings
}

// Makes the lines turn onto each other at each crossing, where they used to go straight on. That
// changes no point's winding number, and leaves rings that touch but never cross.
fn reconnect(edit links: List<Link>, crossings: [Crossing]) {
  claim links.size >= old links.size
  claim every i, link in links {
    if i < old links.size {
      identical(link.post, (old links)[i].post)
    } else {
      link.post is :stone(_)
    }
  }

  first_stone = links.size
  var splits = List<(Size, Size)>()
  for crossing in crossings {
    for edge in [crossing.first, crossing.second] {
      splits.push((edge, links.size))
      links.push(Link { post: :stone(crossing.at), at: crossing.at, next: 0 })
    }
  }

  // Each stone goes in just after the start of its edge, so the farthest has to go in first.
  splits.sort_by(((edge, stone)) => -links[edge].at.distance(links[stone].at))
  for (edge, stone) in splits { links[stone].next = replace(edit links[edge].next, stone) }

  for stone in first_stone..links.size by 2 {
    onward = links[stone].next
    links[stone].next = replace(edit links[stone + 1].next, onward)
  }
}

// The indexes of the links in each ring, in order.
fn trace_cycles(links: [Link]) -> List<List<Size>> {
  var is_traced = List.filled(links.size, false), cycles = List<List<Size>>()
  for start in 0..links.size {
    var cycle = List<Size>(), i: Size = start
    while not is_traced[i] {
      is_traced[i] = true
      cycle.push(i)
      i = links[i].next
    }

    if not cycle.is_empty() { cycles.push(cycle) }
  }

  cycles
}

// A ring is part of the border if the ground just to its right is wound round by nothing, which
// makes the ground to its left northern.
fn divides_countries(outline: [Point], all: [List<Point>]) -> Bool {
  edges = List.filled_by(outline.size, i => (outline[i], outline[(i + 1) % outline.size]))
  (from, to) = edges.max_by(((a, b)) => a.distance(b)) else panic("a ring has edges")
  beside = from.toward(to, 0.5) + (to - from).rightward() * 1e-7
  all.sum(ring => geometry.winding(beside, ring)) == 0
}
