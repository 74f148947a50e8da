// What the treaty asks of the border in each step of a year. None of this runs.
import ./frontier { Post, post_before }
import ./geometry { Point }
import ./meander { most_creep, river_width }

// A line that's no longer than this stays under water while its floating end creeps.
const longest_tether = river_width / 2.0 - most_creep

// Making a ring ready for the river to creep moves no stone, and grounds no floating stretch.
pub spec fn is_moored(before: [Post], after: [Post], river: [Point]) -> Bool {
  keeps_stones(before, after)
    and sets_stones_in(river, before, after)
    and stays_afloat(before, after)
    and spreads_at_most(1, before, after)
    and is_made_fast(after, river)
}

// When the river's nodes are renumbered, the stones are the same, and the same stretches of river
// are the border, with any nodes that they've gained.
pub spec fn is_carried(before: [Post], after: [Post], new_index: [Size]) -> Bool {
  keeps_stones(before, after)
    and keeps_stones(after, before)
    and every node in 0..new_index.size - 1 {
      if floats_along(before, node) {
        every between in new_index[node]..new_index[node + 1] { floats_along(after, between) }
      }
    }
    and every post in after {
      if post is :afloat(now) { comes_from(before, now, new_index) }
    }
}

pub spec fn is_on(post: Post, posts: [Post]) -> Bool {
  any other in posts { identical(other, post) }
}

pub spec fn keeps_stones(before: [Post], after: [Post]) -> Bool {
  every post in before { post is :afloat(_) or is_on(post, after) }
}

// Whether each stone is an old one, or stands on a node of this river.
pub spec fn sets_stones_in(river: [Point], before: [Post], after: [Post]) -> Bool {
  every post in after {
    if post is :stone(at) {
      is_on(post, before) or any node in river { identical(node, at) }
    }
  }
}

// Whether the posts, which come after `start`, float from this node of the river to the next.
pub spec fn runs_along(start: Post, posts: [Post], node: Int) -> Bool {
  any i, post in posts {
    (if i == 0 { start } else { posts[i - 1] }, post) is (:afloat(from), :afloat(to))
      and from == node
      and to == node + 1
  }
}

// Whether the river is the border from this node to the next.
spec fn floats_along(ring: [Post], node: Int) -> Bool {
  ring.size > 0 and runs_along(ring[ring.size - 1], ring, node)
}

pub spec fn stays_afloat(before: [Post], after: [Post]) -> Bool {
  every node: Size {
    if floats_along(before, node) { floats_along(after, node) }
  }
}

// Whether each floating post is at most this many nodes up or down the river from an old one.
pub spec fn spreads_at_most(nodes: Int, before: [Post], after: [Post]) -> Bool {
  every post in after {
    if post is :afloat(node) {
      any other in before {
        other is :afloat(near) and near - nodes <= node <= near + nodes
      }
    }
  }
}

// Whether the new node is at an old floating post, or on the way to it from the node before.
pub spec fn comes_from(ring: [Post], now: Int, new_index: [Size]) -> Bool {
  any post in ring {
    post is :afloat(node)
      and node < new_index.size
      and new_index[max(node - 1, 0)] <= now <= new_index[node]
  }
}

// Whether each floating stretch has a stone close to each of its ends.
pub spec fn is_made_fast(ring: [Post], river: [Point]) -> Bool {
  every i, post in ring { is_short_tether(post_before(ring, i), post, river) }
}

pub spec fn is_short_tether(a: Post, b: Post, river: [Point]) -> Bool {
  match (a, b) {
    (:afloat(node), :stone(at)) | (:stone(at), :afloat(node)) => {
      node < river.size
        and (identical(at, river[node]) or not (at.distance(river[node]) > longest_tether))
    }
    else => true
  }
}
