// The treaty: the border follows the river when it creeps, and stays put when it jumps.
import ./geometry { Point }
import ./meander { Neck }
import ./mooring { moored }
import ./respacing { renumbered }
import ./survey { bank_of }
import ./untangle { untangled }

// A corner of the border. One that's afloat has no place of its own, but names a node of the river.
pub type Post = afloat(Size) | stone(Point)

// A closed line of posts, with the northern country on its left.
pub type Ring = List<Post>

// The river and the border. One ring runs down the valley and closes far to the north of the sheet.
// Any others are enclaves.
pub type Frontier { pub readonly river: List<Point>, pub readonly rings: List<Ring> }
  claim every ring in @rings { ring.all(post => post.fits(@river.size)) }
  // Wherever the border is afloat, it follows the middle of the stream round every bend.
  claim every ring in @rings { keeps_to_midstream(ring) }

// On the day of the treaty, the border is the middle of the stream from end to end.
pub fn Frontier.new(take river: List<Point>) -> Frontier {
  require river.size >= 2

  far_north = -2000.0
  var ring = List.filled_by(river.size, node => Post.afloat(node))
  ring.push(:stone(Point(river[river.size - 1].x, far_north)))
  ring.push(:stone(Point(river[0].x, far_north)))
  Frontier { river, rings: [ring] }
}

pub fn Post.place(self, river: [Point]) -> Point {
  match self {
    :afloat(node) => river[node]
    :stone(at) => at
  }
}

pub fn post_before(ring: [Post], index: Int) -> Post {
  ring[if index == 0 { ring.size - 1 } else { index - 1 }]
}

// Whether the post makes sense beside a river with this many nodes.
pub fn Post.fits(self, node_count: Int) -> Bool {
  if self is :afloat(node) { node < node_count } else { true }
}

// Whether the border may run straight to the next post. Afloat, it may skip none of the river.
pub spec fn Post.leads_to(self, next: Post) -> Bool {
  if self is :afloat(from) and next is :afloat(to) { from <= to <= from + 1 } else { true }
}

pub spec fn each_leads_on(posts: [Post]) -> Bool {
  every i in 1..posts.size { posts[i - 1].leads_to(posts[i]) }
}

pub spec fn keeps_to_midstream(ring: [Post]) -> Bool {
  each_leads_on(ring) and (ring.is_empty() or ring[ring.size - 1].leads_to(ring[0]))
}

// Where the border runs on the ground.
pub fn Frontier.border(self) -> List<List<Point>> {
  @rings.map(ring => ring.map(post => post.place(@river)))
}

// The river erodes its banks, and each of its nodes comes to its place in `moved`.
pub fn Frontier.creep(edit self, moved: [Point]) {
  require moved.size == @river.size

  // The border goes with the river wherever it's in the river, and nowhere else.
  claim every r, ring in old @rings {
    every p, post in ring {
      match post {
        :afloat(node) => identical(@border()[r][p], moved[node])
        :stone(_) => identical(@border()[r][p], (old @border())[r][p])
      }
    }
  }

  claim identical(@river[..], moved) and identical(@rings, old @rings)

  @river = moved
}

// The river breaks through a neck, and abandons the loop between its two sides.
pub fn Frontier.cut_off(edit self, neck: Neck) {
  require neck.downstream < @river.size

  claim identical(@river, (old @river)[..neck.upstream + 1] + (old @river)[neck.downstream..])
  claim identical(@border(), old @border())

  // Just the ground inside the loop is put on the other bank.
  claim every home: Point {
    (bank_of(@river, home) != bank_of(old @river, home))
      == geometry.encloses((old @river)[neck.upstream..neck.downstream + 1], home)
  } by {
    geometry.short_cut_leaves_loop(home, old @river, neck.upstream, neck.downstream)
  }

  // The border in the abandoned bed is set in stone, and the rest of it stays afloat.
  claim every r, ring in old @rings {
    every p, post in ring {
      (@rings[r][p] is :afloat(_))
        == (post is :afloat(node) and not (neck.upstream < node < neck.downstream))
    }
  }

  @rings = @rings.map(ring => ring.map(post => post.after_cutoff(neck, @river)))
  @river.remove_range(neck.upstream + 1, neck.downstream)
}

fn Post.after_cutoff(self, neck: Neck, river: [Point]) -> Post {
  lost = neck.downstream - neck.upstream - 1
  match self {
    :afloat(node) if node >= neck.downstream => :afloat(node - lost)
    :afloat(node) if node > neck.upstream => :stone(river[node])
    else => self
  }
}

// Makes fast the ends of each floating stretch, which has to be done before the river creeps.
pub fn Frontier.set_stones(edit self) { @rings = moored(@rings, @river) }

// Spaces the river's nodes evenly again, with a post at each one where the border is afloat.
pub fn Frontier.respace(edit self) {
  even = meander.respaced(@river)
  @rings = @rings.map(ring => renumbered(ring, even))
  @river = even.course
}

// Removes the stretches of border that creeping has left with the same country on both sides.
pub fn Frontier.untangle(edit self) { @rings = untangled(@rings, @river) }
