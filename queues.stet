// A queue of frames for each node. Adding a frame, taking any frame out and finding the oldest take
// the same time however many frames there are.

// A place in a queue, which is a doubly linked ring.
type Link { older: u32, newer: u32 }

// For proofs only: the node whose queue each frame last joined, and a number that rises along a
// queue from its oldest frame. That rules out a ring of links that has come loose from its queue.
spec data Places { nodes: List<Int>, ranks: List<Int> }
type Ledger { places: ProofOnly<Places> }

// Nothing is stored, so this only lets a machine be compared.
Ledger is Equal {
  fn equals(self, _other: Ledger) -> Bool { true }
}

pub type Queues {
  pub readonly frame_count: Size,
  pub readonly node_count: Size,

  // There's a link for each frame, and then one for each node, which joins the ends of its queue. A
  // link that's in no queue points to itself.
  links: List<Link>,
  ledger: Ledger,
}
  // Each node's links make one ring, and no other link leads into it.
  claim @links.size == @frame_count + @node_count and @links.size <= 1 << 32
  claim @ledger.places.nodes.size == @frame_count and @ledger.places.ranks.size == @frame_count
  claim every node in @ledger.places.nodes { 0 <= node < @node_count or @node_count == 0 }
  claim every f in 0..@frame_count { @links[f].older != f or @links[f].newer == f }
  claim every n in 0..@node_count {
    every at, link in @links {
      if @is_in_ring(n, at) {
        @is_in_ring(n, link.older)
          and @links[link.older].newer == at
          and @is_in_ring(n, link.newer)
          and @links[link.newer].older == at
      }
    }
  }
  claim every n in 0..@node_count {
    every at, link in @links {
      if @has(n, at) and link.older < @frame_count { @rank(link.older) < @rank(at) }
    }
  }
  claim every rank in @ledger.places.ranks { rank >= 0 }

  claim every method {
    @frame_count == old @frame_count and @node_count == old @node_count
  }

// Whether the frame is in the node's queue.
pub spec fn Queues.has(self, node: Int, frame: Int) -> Bool {
  0 <= node < @node_count
    and 0 <= frame < @frame_count
    and frame < @links.size
    and @links[frame].older != frame
    and @ledger.places.nodes.get(frame) == node
}

spec fn Queues.is_in_ring(self, node: Int, at: Int) -> Bool {
  at == @frame_count + node or @has(node, at)
}

spec fn Queues.rank(self, frame: Int) -> Int { @ledger.places.ranks.get(frame) else 0 }

pub fn Queues.new(frame_count: Size, node_count: Size) -> Queues {
  require frame_count + node_count <= 1 << 32
  claim result.frame_count == frame_count and result.node_count == node_count
  claim every n in 0..node_count {
    every f: Int { not result.has(n, f) }
  }

  links = List.filled_by(frame_count + node_count, at => unlinked(u32(at)))
  spec zeros = range_list(0, frame_count).map(_ => 0)
  ledger = Ledger { places: proof_only(Places { nodes: zeros, ranks: zeros }) }
  Queues { frame_count, node_count, links, ledger }
}

fn unlinked(at: u32) -> Link { Link { older: at, newer: at } }

fn Queues.end(self, node: Size) -> u32 { u32(@frame_count + node) }

pub fn Queues.is_queued(self, frame: u32) -> Bool {
  proved require frame < @frame_count and @node_count > 0
  claim never panics
  claim result == any n in 0..@node_count { @has(n, frame) }

  prove @links[frame].older == frame or @has(@ledger.places.nodes[frame], frame)
  @links[frame].older != frame
}

// Makes a frame the newest in the node's queue.
pub fn Queues.push(edit self, node: Size, frame: u32) {
  proved require node < @node_count and frame < @frame_count
  proved require every n in 0..@node_count { not @has(n, frame) }
  claim never panics
  claim every n in 0..@node_count {
    every f: Int {
      @has(n, f) == ((old self).has(n, f) or (n == node and f == frame))
    }
  }

  end = @end(node)
  newest = @links[end].older
  spec places = Places {
    nodes: @ledger.places.nodes.with_item_at(frame, node),
    ranks: @ledger.places.ranks.with_item_at(frame, @rank(newest) + 1),
  }

  @links[frame] = Link { older: newest, newer: end }
  @links[newest].newer = frame
  @links[end].older = frame
  @ledger.places = proof_only(places)
}

// Takes a frame out of its queue, if it's in one.
pub fn Queues.remove(edit self, frame: u32) {
  proved require frame < @frame_count and @node_count > 0
  claim never panics
  claim every n in 0..@node_count {
    every f: Int { @has(n, f) == ((old self).has(n, f) and f != frame) }
  }

  prove @links[frame].older == frame or @is_in_ring(@ledger.places.nodes[frame], frame)
  link = replace(edit @links[frame], unlinked(frame))
  if link.older == frame { return }
  @links[link.older].newer = link.newer
  @links[link.newer].older = link.older
}

// Returns the frame that has been in the node's queue longest.
pub fn Queues.oldest(self, node: Size) -> u32? {
  proved require node < @node_count
  claim never panics
  claim if result is some(frame) { @has(node, frame) }
  claim if result is none {
    every f: Int { not @has(node, f) }
  }

  end = @end(node)
  oldest = @links[end].newer
  prove every f: Int {
    if @has(node, f) { oldest != end }
  } by {
    leads_to_the_end(self, node, f)
  }

  if oldest == end { none } else { oldest }
}

// The older links from any queued frame lead to its queue's end, so that queue doesn't look empty.
proof fn leads_to_the_end(queues: Queues, node: Int, frame: Int) {
  require queues.has(node, frame)
  decreases queues.rank(frame)
  claim queues.links[queues.frame_count + node].newer != queues.frame_count + node

  older = queues.links[frame].older
  if older != queues.frame_count + node { leads_to_the_end(queues, node, older) }
}
