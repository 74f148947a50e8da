// When the border creeps into an older stretch of itself, it crosses it. The ground beyond already
// belongs to the advancing country, so both lines there have nothing left to divide. This removes
// them, and keeps as an enclave any pocket that they closed off.
import ./frontier { Post, Ring, keeps_to_midstream, post_before }
import ./geometry { Point }
import ./links { Link, Links }
import ./meander
import ./treaty { is_on, is_on_any }

// A point where the edges that start at two links cross.
data Crossing { first: Size, second: Size, at: Point }

pub fn untangled(rings: [Ring], river: [Point]) -> List<Ring> {
  proved require every ring in rings { ring.all(post => post.fits(river.size)) }
  proved require every ring in rings { keeps_to_midstream(ring) }
  claim every ring in result { ring.all(post => post.fits(river.size)) }
  claim every ring in result { keeps_to_midstream(ring) }

  // No stone is set afloat, so no new stretch of river becomes the border.
  claim every ring in result {
    every post in ring { post is :stone(_) or is_on_any(post, rings) }
  }

  // A post only goes with the whole of a ring that has no land, or has one country on both sides.
  claim every ring in rings {
    every post in ring {
      is_on_any(post, result) or any lost in uncrossed(rings, river) {
        is_on(post, lost) and not is_needed(lost, river, outlines(uncrossed(rings, river), river))
      }
    }
  }

  apart = uncrossed(rings, river)
  all = outlines(apart, river)
  apart.filter(ring => is_needed(ring, river, all))
}

fn is_needed(ring: [Post], river: [Point], all: [List<Point>]) -> Bool {
  has_land(ring, river) and divides_countries(ring, river, all)
}

fn outlines(rings: [Ring], river: [Point]) -> List<List<Point>> {
  rings.map(ring => ring.map(post => post.place(river)))
}

// The same border, as rings that may touch but never cross.
fn uncrossed(rings: [Ring], river: [Point]) -> List<Ring> {
  proved require every ring in rings { ring.all(post => post.fits(river.size)) }
  proved require every ring in rings { keeps_to_midstream(ring) }
  claim every ring in result { ring.all(post => post.fits(river.size)) }
  claim every ring in result { keeps_to_midstream(ring) }
  claim every ring in result {
    every post in ring { post is :stone(_) or is_on_any(post, rings) }
  }

  claim every ring in rings {
    every post in ring { is_on_any(post, result) }
  }

  var chain = Links()
  for ring in rings { chain.add_ring(ring, river) }

  join_stretches(edit chain)
  reconnect(edit chain, find_crossings(chain.all))
  chain.rings()
}

// A pocket that lies wholly under the river has no land in it.
fn has_land(ring: [Post], river: [Point]) -> Bool {
  if ring.any(post => post is :stone(at) and not meander.covers(river, at)) { return true }
  for i, post in ring {
    (from, to) = (post.place(river), ring[(i + 1) % ring.size].place(river))
    if not meander.covers_line(river, from, to) { return true }
  }

  false
}

// Where one floating stretch ends at the node at which another begins, the river has worn away the
// last of the land between them. They become one, and what lies behind becomes an enclave.
fn join_stretches(edit chain: Links) {
  claim chain.all.size == old chain.all.size
  claim every i, link in chain.all { identical(link.post, (old chain.all)[i].post) }

  var ends = Map<Size, Size>()
  for i, link in chain.all {
    invariant every node, end in ends {
      end < chain.all.size and chain.all[end].post == :afloat(node)
    }

    if link.post is :afloat(node) and chain.after(i).post is :stone(_) { ends[node] = i }
  }

  for stone in 0..chain.all.size {
    start = chain.all[stone].next
    if chain.all[stone].post is not :stone(_) { continue }
    :afloat(node) = chain.all[start].post else continue
    end = ends.get(node) else continue
    if end == start { continue }

    chain.exchange(stone, end)
    chain.exchange(end, start)
  }
}

// Sweeps from west to east, so that each edge is only compared with those beside it.
fn find_crossings(links: [Link]) -> List<Crossing> {
  west_ends = links.map(link => min(link.at.x, links[link.next].at.x))
  var order: List<Size> = List.filled_by(links.size, i => i), crossings = List<Crossing>()
  order.sort_with((i, j) => west_ends[i] < west_ends[j])
  for position, first in order {
    (a, b) = (links[first].at, links[links[first].next].at)
    east_end = max(a.x, b.x)
    for later in position + 1..order.size {
      second = order[later]
      if west_ends[second] > east_end { break }
      (c, d) = (links[second].at, links[links[second].next].at)
      if geometry.crossing(a, b, c, d) is some(at) and b != c and d != a {
        crossings.push(Crossing { first, second, at })
      }
    }
  }

  crossings
}

// Makes the lines turn onto each other at each crossing, where they used to go straight on. That
// changes no point's winding number, and leaves rings that touch but never cross.
fn reconnect(edit chain: Links, crossings: [Crossing]) {
  claim chain.all.size >= old chain.all.size
  claim every i, link in chain.all {
    if i < old chain.all.size {
      identical(link.post, (old chain.all)[i].post)
    } else {
      link.post is :stone(_)
    }
  }

  first_stone = chain.all.size
  for crossing in crossings {
    // Without this, the proof takes a long search.
    invariant chain.all.size >= first_stone and every i, link in chain.all {
      if i < first_stone {
        identical(link.post, (old chain.all)[i].post)
      } else {
        link.post is :stone(_)
      }
    }

    chain.add_stone(last_before(crossing.at, crossing.first, chain.all, first_stone), crossing.at)
    chain.add_stone(last_before(crossing.at, crossing.second, chain.all, first_stone), crossing.at)
  }

  spec marked = chain.all
  for stone in first_stone..chain.all.size by 2 {
    // Without these, the proof takes a long search.
    invariant chain.all.size == marked.size
    invariant every i, link in chain.all { identical(link.post, marked[i].post) }

    chain.exchange(stone, stone + 1)
  }
}

// The link that comes just before a point on an edge, which may have new stones on it already.
fn last_before(at: Point, edge: Size, links: [Link], first_stone: Size) -> Size {
  start = links[edge].at
  var last = edge
  loop {
    next = links[last].next
    if next < first_stone or start.distance(links[next].at) >= start.distance(at) { return last }
    last = next
  }
}

// A ring is part of the border if the ground just to its right is wound round by nothing, which
// makes the ground to its left northern.
fn divides_countries(ring: [Post], river: [Point], all: [List<Point>]) -> Bool {
  var longest = 0.0, from = ring[0].place(river), to = from
  for i, post in ring {
    (start, end) = (post_before(ring, i).place(river), post.place(river))
    if start.distance(end) > longest { (longest, from, to) = (start.distance(end), start, end) }
  }

  beside = from.toward(to, 0.5) + (to - from).rightward() * 1e-7
  all.sum(other => geometry.winding(beside, other)) == 0
}
