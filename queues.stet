// Numbered queues of frames, where a frame is in at most one. Adding a frame, taking any frame out
// and finding the oldest take the same time however many frames there are.

// A place in a queue, which is a doubly linked ring.
type Link { older: u32, newer: u32 }

// For proofs only: the queue that each frame last joined, and a number that rises along a queue
// from its oldest frame. That rules out a ring of links that has come loose from its queue.
spec data Places { queues: List<Int>, ranks: List<Int> }
type Ledger { places: ProofOnly<Places> }

// Nothing is stored, so this only lets a machine be compared.
Ledger is Equal {
  fn equals(self, _other: Ledger) -> Bool { true }
}

pub type Queues {
  pub readonly frame_count: Size,
  pub readonly queue_count: Size,

  // There's a link for each frame, and then one for each queue, which joins its ends. A link that's
  // in no queue points to itself.
  links: List<Link>,
  ledger: Ledger,
}
  // Each queue's links make one ring, and no other link leads into it.
  claim @links.size == @frame_count + @queue_count and @links.size <= 1 << 32
  claim @ledger.places.queues.size == @frame_count and @ledger.places.ranks.size == @frame_count
  claim every queue in @ledger.places.queues { 0 <= queue < @queue_count or @queue_count == 0 }
  claim every f in 0..@frame_count { @links[f].older != f or @links[f].newer == f }
  claim every q in 0..@queue_count {
    every at, link in @links {
      if @is_in_ring(q, at) {
        @is_in_ring(q, link.older)
          and @links[link.older].newer == at
          and @is_in_ring(q, link.newer)
          and @links[link.newer].older == at
      }
    }
  }
  claim every q in 0..@queue_count {
    every at, link in @links {
      if @has(q, at) and link.older < @frame_count { @rank(link.older) < @rank(at) }
    }
  }
  claim every rank in @ledger.places.ranks { rank >= 0 }

  claim every method {
    @frame_count == old @frame_count and @queue_count == old @queue_count
  }

// Whether the frame is in the queue.
pub spec fn Queues.has(self, queue: Int, frame: Int) -> Bool {
  0 <= queue < @queue_count
    and 0 <= frame < @frame_count
    and frame < @links.size
    and @links[frame].older != frame
    and @ledger.places.queues.get(frame) == queue
}

spec fn Queues.is_in_ring(self, queue: Int, at: Int) -> Bool {
  at == @frame_count + queue or @has(queue, at)
}

spec fn Queues.rank(self, frame: Int) -> Int { @ledger.places.ranks.get(frame) else 0 }

pub fn Queues.new(frame_count: Size, queue_count: Size) -> Queues {
  require frame_count + queue_count <= 1 << 32
  claim result.frame_count == frame_count and result.queue_count == queue_count
  claim every q in 0..queue_count {
    every f: Int { not result.has(q, f) }
  }

  links = List.filled_by(frame_count + queue_count, at => unlinked(u32(at)))
  spec zeros = range_list(0, frame_count).map(_ => 0)
  ledger = Ledger { places: proof_only(Places { queues: zeros, ranks: zeros }) }
  Queues { frame_count, queue_count, links, ledger }
}

fn unlinked(at: u32) -> Link { Link { older: at, newer: at } }

fn Queues.end(self, queue: Size) -> u32 { u32(@frame_count + queue) }

pub fn Queues.contains(self, frame: u32) -> Bool {
  proved require frame < @frame_count and @queue_count > 0
  claim never panics
  claim result == any q in 0..@queue_count { @has(q, frame) }

  prove @links[frame].older == frame or @has(@ledger.places.queues[frame], frame)
  @links[frame].older != frame
}

// Makes a frame the newest in the queue.
pub fn Queues.push(edit self, queue: Size, frame: u32) {
  proved require queue < @queue_count and frame < @frame_count
  proved require every q in 0..@queue_count { not @has(q, frame) }
  claim never panics
  claim every q in 0..@queue_count {
    every f: Int {
      @has(q, f) == ((old self).has(q, f) or (q == queue and f == frame))
    }
  }

  end = @end(queue)
  newest = @links[end].older
  spec places = Places {
    queues: @ledger.places.queues.with_item_at(frame, queue),
    ranks: @ledger.places.ranks.with_item_at(frame, @rank(newest) + 1),
  }

  @links[frame] = Link { older: newest, newer: end }
  @links[newest].newer = frame
  @links[end].older = frame
  @ledger.places = proof_only(places)
}

// Takes a frame out of its queue, if it's in one.
pub fn Queues.remove(edit self, frame: u32) {
  proved require frame < @frame_count and @queue_count > 0
  claim never panics
  claim every q in 0..@queue_count {
    every f: Int { @has(q, f) == ((old self).has(q, f) and f != frame) }
  }

  prove @links[frame].older == frame or @is_in_ring(@ledger.places.queues[frame], frame)
  link = replace(edit @links[frame], unlinked(frame))
  if link.older == frame { return }
  @links[link.older].newer = link.newer
  @links[link.newer].older = link.older
}

// Returns the frame that has been in the queue longest.
pub fn Queues.oldest(self, queue: Size) -> u32? {
  proved require queue < @queue_count
  claim never panics
  claim if result is some(frame) { @has(queue, frame) }
  claim if result is none {
    every f: Int { not @has(queue, f) }
  }

  end = @end(queue)
  oldest = @links[end].newer
  prove every f: Int {
    if @has(queue, f) { oldest != end }
  } by {
    leads_to_the_end(self, queue, f)
  }

  if oldest == end { none } else { oldest }
}

// The older links from any queued frame lead to its queue's end, so that queue doesn't look empty.
proof fn leads_to_the_end(queues: Queues, queue: Int, frame: Int) {
  require queues.has(queue, frame)
  decreases queues.rank(frame)
  claim queues.links[queues.frame_count + queue].newer != queues.frame_count + queue

  older = queues.links[frame].older
  if older != queues.frame_count + queue { leads_to_the_end(queues, queue, older) }
}
