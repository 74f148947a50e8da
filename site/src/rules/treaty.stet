// What the treaty asks of the border in each step of a year. None of this runs.
import ./frontier { Frontier, Post, Ring, post_before }
import ./geometry { Point }
import ./meander { most_creep, respaced, river_width }
import ./survey { bank_of }
import ./untangle { untangled }

// A line that's no longer than this stays under water while its floating end creeps.
const longest_tether = river_width / 2.0 - most_creep

// On the day of the treaty, there's one ring, and it floats in all of the river.
pub spec fn is_all_afloat(frontier: Frontier) -> Bool {
  frontier.rings.size == 1
    and frontier.rings[0].size >= frontier.river.size
    and every node in 0..frontier.river.size {
      frontier.rings[0][node] is :afloat(at) and at == node
    }
}

// A whole year, in which the river's nodes creep to `moved`, and it then abandons `loops`.
pub spec fn is_kept(
  before: Frontier,
  moved: [Point],
  loops: [List<Point>],
  after: Frontier,
) -> Bool {
  opaque
  any eroded: Frontier {
    is_erosion(before, moved, eroded) and is_jump(eroded, loops, after)
  }
}

// The border is made fast, goes with the river, and is untangled. Nothing else is done to it.
pub spec fn is_erosion(before: Frontier, moved: [Point], after: Frontier) -> Bool {
  opaque
  any dragged: Frontier {
    is_dragged(before, moved, dragged)
      and identical(after.river, dragged.river)
      and untangled(dragged.rings, dragged.river) returns _
      and identical(after.rings, untangled(dragged.rings, dragged.river))
  }
}

pub spec fn is_dragged(before: Frontier, moved: [Point], after: Frontier) -> Bool {
  opaque
  respaced(moved) returns _
    and identical(after.river, respaced(moved).course)
    and after.rings.size == before.rings.size
    and every r, ring in before.rings {
      any tied: Ring {
        is_moored(ring, tied, before.river)
          and is_carried(tied, after.rings[r], respaced(moved).new_index)
      }
    }
}

// No post moves, just the ground inside a loop changes banks, and only posts in a loop turn to
// stone.
pub spec fn is_jump(before: Frontier, loops: [List<Point>], after: Frontier) -> Bool {
  opaque
  identical(after.border(), before.border())
    and every home: Point {
      (bank_of(after.river, home) != bank_of(before.river, home))
        == (loops.count(bed => geometry.encloses(bed, home)) % 2 == 1)
    }
    and strands_only(loops, before, after)
}

pub spec fn strands_only(loops: [List<Point>], before: Frontier, after: Frontier) -> Bool {
  after.rings.size == before.rings.size and every r, ring in before.rings {
    after.rings[r].size == ring.size and every p, post in ring {
      match (post, after.rings[r][p]) {
        (:afloat(_), :stone(at)) => any bed in loops {
          any node in bed { identical(node, at) }
        }
        (:stone(_), now) => identical(now, post)
        else => true
      }
    }
  }
}

// Making a ring ready for the river to creep moves no stone, and grounds no floating stretch.
pub spec fn is_moored(before: [Post], after: [Post], river: [Point]) -> Bool {
  keeps_stones(before, after)
    and keeps_course(before, after)
    and sets_stones_in(river, before, after)
    and stays_afloat(before, after)
    and spreads_at_most(1, before, after)
    and is_made_fast(after, river)
}

// When the river's nodes are renumbered, the stones are the same, and the same stretches of river
// are the border, with any nodes that they've gained.
pub spec fn is_carried(before: [Post], after: [Post], new_index: [Size]) -> Bool {
  keeps_stones(before, after)
    and keeps_stones(after, before)
    and keeps_course(before, after)
    and every node in 0..new_index.size - 1 {
      if floats_along(before, node) {
        every between in new_index[node]..new_index[node + 1] { floats_along(after, between) }
      }
    }
    and every post in after {
      if post is :afloat(now) { comes_from(before, now, new_index) }
    }
}

pub spec fn is_on(post: Post, posts: [Post]) -> Bool {
  any other in posts { identical(other, post) }
}

pub spec fn is_on_any(post: Post, rings: [Ring]) -> Bool {
  any ring in rings { is_on(post, ring) }
}

pub spec fn keeps_stones(before: [Post], after: [Post]) -> Bool {
  every post in before { post is :afloat(_) or is_on(post, after) }
}

// Whether the posts, which come after `start`, run straight from one of these to the other.
pub spec fn runs_between(start: Post, posts: [Post], from: Post, to: Post) -> Bool {
  any i, post in posts {
    identical(if i == 0 { start } else { posts[i - 1] }, from) and identical(post, to)
  }
}

// Whether the border runs straight from one of these stones to the other.
spec fn is_fixed_between(ring: [Post], from: Point, to: Point) -> Bool {
  ring.size > 0 and runs_between(ring[ring.size - 1], ring, :stone(from), :stone(to))
}

// The same stones in another order would be another border, so the lines between them stay too.
pub spec fn keeps_course(before: [Post], after: [Post]) -> Bool {
  every from: Point, to: Point {
    if is_fixed_between(before, from, to) { is_fixed_between(after, from, to) }
  }
}

// Whether each stone is an old one, or stands on a node of this river.
pub spec fn sets_stones_in(river: [Point], before: [Post], after: [Post]) -> Bool {
  every post in after {
    if post is :stone(at) {
      is_on(post, before) or any node in river { identical(node, at) }
    }
  }
}

// Whether the posts, which come after `start`, float from this node of the river to the next.
pub spec fn runs_along(start: Post, posts: [Post], node: Int) -> Bool {
  any i, post in posts {
    (if i == 0 { start } else { posts[i - 1] }, post) is (:afloat(from), :afloat(to))
      and from == node
      and to == node + 1
  }
}

// Whether the river is the border from this node to the next.
spec fn floats_along(ring: [Post], node: Int) -> Bool {
  ring.size > 0 and runs_along(ring[ring.size - 1], ring, node)
}

pub spec fn stays_afloat(before: [Post], after: [Post]) -> Bool {
  every node: Size {
    if floats_along(before, node) { floats_along(after, node) }
  }
}

// Whether each floating post is at most this many nodes up or down the river from an old one.
pub spec fn spreads_at_most(nodes: Int, before: [Post], after: [Post]) -> Bool {
  every post in after {
    if post is :afloat(node) {
      any other in before {
        other is :afloat(near) and near - nodes <= node <= near + nodes
      }
    }
  }
}

// Whether the new node is at an old floating post, or on the way to it from the node before.
pub spec fn comes_from(ring: [Post], now: Int, new_index: [Size]) -> Bool {
  any post in ring {
    post is :afloat(node)
      and node < new_index.size
      and new_index[max(node - 1, 0)] <= now <= new_index[node]
  }
}

// Whether each floating stretch has a stone close to each of its ends.
pub spec fn is_made_fast(ring: [Post], river: [Point]) -> Bool {
  every i, post in ring { is_short_tether(post_before(ring, i), post, river) }
}

pub spec fn is_short_tether(a: Post, b: Post, river: [Point]) -> Bool {
  match (a, b) {
    (:afloat(node), :stone(at)) | (:stone(at), :afloat(node)) => {
      node < river.size
        and (identical(at, river[node]) or not (at.distance(river[node]) > longest_tether))
    }
    else => true
  }
}
