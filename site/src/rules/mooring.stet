// The points where the border leaves the river for dry land. As the river creeps, each draws out a
// trail of stones behind it, which divides the new ground between the two countries.
import ./frontier { Post, Ring, each_leads_on, keeps_to_midstream, post_before }
import ./geometry { Point }
import ./treaty {
  is_made_fast, is_short_tether, keeps_course, keeps_stones, runs_along, runs_between,
  sets_stones_in, spreads_at_most, stays_afloat,
}

// A stone is set each time the river has moved this far from the last one.
const stone_gap = 5.0

// The same border, with the posts that it needs in order to follow the river for another year.
pub fn moored(rings: [Ring], river: [Point]) -> List<Ring> {
  proved require every ring in rings { ring.all(post => post.fits(river.size)) }
  proved require every ring in rings { keeps_to_midstream(ring) }
  claim every ring in result { ring.all(post => post.fits(river.size)) }
  claim every ring in result { keeps_to_midstream(ring) }
  claim result.size == rings.size
  claim every r, ring in rings { treaty.is_moored(ring, result[r], river) }

  var is_border = List.filled(river.size, false)
  for ring in rings {
    for post in ring {
      if post is :afloat(node) { is_border[node] = true }
    }
  }

  rings.map(ring => with_stones(rounded_out(ring, river, is_border), river))
}

// A floating stretch that has run into old stones ends between two nodes. This carries it on to the
// second, so that its last piece creeps too, and leaves no slivers. Untangling trims the excess.
fn rounded_out(ring: [Post], river: [Point], is_border: [Bool]) -> Ring {
  proved require ring.all(post => post.fits(river.size))
  proved require keeps_to_midstream(ring)
  claim result.all(post => post.fits(river.size))
  claim keeps_to_midstream(result)
  claim keeps_stones(ring, result) and keeps_stones(result, ring)
  claim keeps_course(ring, result)
  claim stays_afloat(ring, result)
  claim spreads_at_most(1, ring, result)

  var posts = List<Post>()
  for i, post in ring {
    // The ring keeps to midstream.
    invariant each_leads_on(posts) and posts.is_empty() == (i == 0)
    invariant if i > 0 {
      identical(posts[0], ring[0]) and posts[posts.size - 1].leads_to(ring[i % ring.size])
    }

    // Nothing comes between two floating posts.
    invariant if i > 0 and ring[i - 1] is :afloat(_) and ring[i % ring.size] is :afloat(_) {
      posts.last() == ring[i - 1]
    }

    invariant every done in 0..i {
      if post_before(ring, done) is :afloat(node) and ring[done] == :afloat(node + 1) {
        runs_along(ring[ring.size - 1], posts, node)
      }
    }

    // Nor between two stones.
    invariant if i > 0 and ring[i - 1] is :stone(_) and ring[i % ring.size] is :stone(_) {
      identical(posts[posts.size - 1], ring[i - 1])
    }

    invariant every done in 0..i {
      if post_before(ring, done) is :stone(_) and ring[done] is :stone(_) {
        runs_between(ring[ring.size - 1], posts, post_before(ring, done), ring[done])
      }
    }

    posts.push(post)
    (stone, end, beyond) = match (post, ring[(i + 1) % ring.size]) {
      (:afloat(node), :stone(at)) => (at, node, node + 1)
      (:stone(at), :afloat(node)) => (at, node, node - 1)
      else => continue
    }

    if not (0 <= beyond < river.size) or is_border[beyond] { continue }
    is_midstream = geometry.distance_to_segment(stone, river[end], river[beyond]) < 1e-6
    if is_midstream { posts.push(:afloat(beyond)) }
  }

  posts
}

// Without new stones, the line from the last one to the water would swing across dry fields.
fn with_stones(ring: [Post], river: [Point]) -> Ring {
  proved require ring.all(post => post.fits(river.size))
  proved require keeps_to_midstream(ring)
  claim result.all(post => post.fits(river.size))
  claim keeps_to_midstream(result)
  claim keeps_stones(ring, result)
  claim keeps_course(ring, result)
  claim sets_stones_in(river, ring, result)
  claim stays_afloat(ring, result)
  claim spreads_at_most(0, ring, result)
  claim is_made_fast(result, river)

  var marked = List<Post>()
  for i, post in ring {
    // The ring keeps to midstream.
    invariant each_leads_on(marked) and marked.is_empty() == (i == 0)
    invariant if i > 0 { marked[0] is :stone(_) or marked[0] == ring[0] }
    invariant if marked.last() is some(:afloat(node)) { ring[i - 1] == :afloat(node) }

    // Only stones are added, and only in the river.
    invariant keeps_stones(ring[..i], marked)
    invariant sets_stones_in(river, ring, marked)
    invariant spreads_at_most(0, ring, marked)

    // Each floating end has a stone close by. The join that closes the ring takes extra care.
    invariant every k in 1..marked.size { is_short_tether(marked[k - 1], marked[k], river) }
    invariant if i > 0 {
      (marked[0] is :stone(_) and ring[0] is :afloat(_) or identical(marked[0], ring[0]))
        and (marked[marked.size - 1] is :stone(_) and ring[i - 1] is :afloat(_)
          or identical(marked[marked.size - 1], ring[i - 1]))
    }

    invariant if marked.first() is some(:afloat(node)) {
      not is_stone_far_from(ring[ring.size - 1], river[node])
    }

    invariant if marked.last() is some(:afloat(node)) {
      not is_stone_far_from(ring[i % ring.size], river[node])
    }

    invariant if i > 0 and ring[0] is :afloat(_) and marked[0] is :stone(_) {
      ring[ring.size - 1] is :stone(_)
    }

    invariant if i > 0 and ring[i - 1] is :afloat(_) and marked[marked.size - 1] is :stone(_) {
      ring[i % ring.size] is :stone(_)
    }

    // Nothing comes between two floating posts.
    invariant if i > 0 and ring[i - 1] is :afloat(_) and ring[i % ring.size] is :afloat(_) {
      marked.last() == ring[i - 1]
    }

    invariant every done in 0..i {
      if post_before(ring, done) is :afloat(node) and ring[done] == :afloat(node + 1) {
        runs_along(ring[ring.size - 1], marked, node)
      }
    }

    // Nor between two stones.
    invariant every done in 0..i {
      if post_before(ring, done) is :stone(_) and ring[done] is :stone(_) {
        runs_between(ring[ring.size - 1], marked, post_before(ring, done), ring[done])
      }
    }

    if post is :stone(_) {
      marked.push(post)
      continue
    }

    at = post.place(river)
    (before, after) = (post_before(ring, i), ring[(i + 1) % ring.size])

    // A lone post has no stretch of river to follow, and would only draw a spike.
    if before is :stone(_) and after is :stone(_) {
      marked.push(:stone(at))
      continue
    }

    if is_stone_far_from(before, at) { marked.push(:stone(at)) }
    marked.push(post)
    if is_stone_far_from(after, at) { marked.push(:stone(at)) }
  }

  marked
}

fn is_stone_far_from(post: Post, point: Point) -> Bool {
  post is :stone(at) and at.distance(point) > stone_gap
}
