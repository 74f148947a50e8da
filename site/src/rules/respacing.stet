// Carries the border over to a river whose nodes have been spaced evenly again.
import ./frontier { Post, Ring, each_leads_on, keeps_to_midstream, post_before }
import ./meander { Respaced }
import ./treaty { comes_from, is_on, keeps_stones, runs_along, runs_between }

pub fn renumbered(ring: [Post], even: Respaced) -> Ring {
  proved require keeps_to_midstream(ring) and ring.all(post => post.fits(even.new_index.size))
  claim result.all(post => post.fits(even.course.size))
  claim keeps_to_midstream(result)
  claim treaty.is_carried(ring, result, even.new_index)

  new_index = even.new_index
  var posts = List<Post>()
  if ring.is_empty() { return posts }

  spec start = carried_over(ring[ring.size - 1], new_index)
  for i, post in ring {
    invariant is_open_run(posts, start, carried_over(post_before(ring, i), new_index))
    invariant keeps_stones(ring[..i], posts) and keeps_stones(posts, ring)
    invariant every made in posts {
      if made is :afloat(now) { comes_from(ring, now, new_index) }
    }

    invariant every done in 0..i {
      if post_before(ring, done) is :afloat(before) and ring[done] is :afloat(node) {
        every between in new_index[before]..new_index[node] { runs_along(start, posts, between) }
      }
    }

    invariant every done in 0..i {
      if post_before(ring, done) is :stone(_) and ring[done] is :stone(_) {
        runs_between(start, posts, post_before(ring, done), ring[done])
      }
    }

    match (post_before(ring, i), post) {
      (:afloat(before), :afloat(node)) => {
        spec earlier = posts
        for between in new_index[before] + 1..new_index[node] + 1 {
          invariant is_open_run(posts, start, :afloat(between - 1))
          invariant posts.size >= earlier.size and identical(posts[..earlier.size], earlier[..])
          invariant every k in new_index[before]..between - 1 { runs_along(start, posts, k) }

          posts.push(:afloat(between))
        }
      }
      (:stone(_), :afloat(node)) => posts.push(:afloat(new_index[node]))
      (_, :stone(_)) => posts.push(post)
    }
  }

  posts
}

spec fn carried_over(post: Post, new_index: [Size]) -> Post {
  if post is :afloat(node) and node < new_index.size { :afloat(new_index[node]) } else { post }
}

// Whether the posts lead on from `start`, and come to `end`.
spec fn is_open_run(posts: [Post], start: Post, end: Post) -> Bool {
  if posts.is_empty() { return identical(start, end) }
  start.leads_to(posts[0]) and each_leads_on(posts) and identical(posts[posts.size - 1], end)
}
