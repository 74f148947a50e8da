// The border's posts as linked rings, which can be cut and rejoined without copying them.
import ./frontier { Post, Ring, keeps_to_midstream }
import ./geometry { Point }
import ./treaty { is_on, is_on_any }

// A post, and the index of the link that comes after it in its ring.
pub data Link { post: Post, at: Point, next: Size }

pub type Links { pub readonly all: List<Link> }
  claim every link in @all {
    link.next < @all.size and link.post.leads_to(@all[link.next].post)
  }
  // No two links lead to the same one, so each is on a closed ring.
  claim every i, a in @all {
    every j, b in @all { a.next != b.next or i == j }
  }

pub fn Links.new() -> Links { Links { all: [] } }

pub spec fn Links.has(self, post: Post) -> Bool {
  any link in @all { identical(link.post, post) }
}

pub fn Links.after(self, index: Size) -> read Link { @all[@all[index].next] }

pub fn Links.add_ring(edit self, ring: [Post], river: [Point]) {
  proved require keeps_to_midstream(ring)
  claim every post: Post { @has(post) == ((old self).has(post) or is_on(post, ring)) }

  start = @all.size
  @all += List.filled_by(ring.size, i => {
    next = if i + 1 < ring.size { start + i + 1 } else { start }
    Link { post: ring[i], at: ring[i].place(river), next }
  })
}

pub fn Links.add_stone(edit self, behind: Size, at: Point) {
  claim @all.size == old @all.size + 1 and identical(@all[old @all.size].post, :stone(at))
  claim every i, link in old @all { identical(@all[i].post, link.post) }

  stone = @all.size
  @all.push(Link { post: :stone(at), at, next: @all[behind].next })
  @all[behind].next = stone
}

// Each of the two goes on to where the other did. That joins two rings, or divides one.
pub fn Links.exchange(edit self, a: Size, b: Size) {
  require a < @all.size, b < @all.size
  proved require @all[a].post.leads_to(@after(b).post) and @all[b].post.leads_to(@after(a).post)
  claim @all.size == old @all.size
  claim every i, link in @all { identical(link.post, (old @all)[i].post) }
  claim @all[b].next == (old @all)[a].next

  onward = @all[a].next
  @all[a].next = replace(edit @all[b].next, onward)
}

pub fn Links.rings(self) -> List<Ring> {
  claim terminates
  claim every ring in result { keeps_to_midstream(ring) }
  claim every ring in result {
    every post in ring { @has(post) }
  }

  claim every link in @all { is_on_any(link.post, result) }

  var is_traced = List.filled(@all.size, false), rings = List<Ring>()
  for start in 0..@all.size {
    invariant every j, link in @all { is_traced[j] or not is_traced[link.next] }
    invariant every j, link in @all {
      if is_traced[j] { is_on_any(link.post, rings) }
    }

    if is_traced[start] { continue }
    var ring: Ring = [@all[start].post], last: Size = start
    is_traced[start] = true
    while @all[last].next != start {
      decreases is_traced.count(is_done => not is_done)
      invariant is_traced[start] and is_traced[last]
      invariant every j, link in @all {
        if is_traced[link.next] and link.next != start { is_traced[j] and j != last }
      }

      invariant ring.size > 0
        and identical(ring[0], @all[start].post)
        and identical(ring[ring.size - 1], @all[last].post)
      invariant every k in 1..ring.size { ring[k - 1].leads_to(ring[k]) }

      last = @all[last].next
      is_traced[last] = true
      ring.push(@all[last].post)
    }

    rings.push(ring)
  }

  rings
}
