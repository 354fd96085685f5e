// A batch of observations, and the hops that are planned for it.
import server/store
import ./contacts { Cargo, RightOfWay, Slot, sticks_out, Times, Window }
import ./units { BatchNumber, ByteCount, Id, PieceNumber, Priority, Stop, Time }

// What a peer asked for. All of the batch is at `from` by `ready`.
pub data Request {
  from: Stop,
  to: Stop,
  bytes: ByteCount,
  priority: Priority,
  ready: Time,
  deadline: Time,
} where from != to

pub data Hop { contact: Id, from: Stop, to: Stop, slot: Slot }

pub fn Hop.over(contact: Id, window: Window, slot: Slot) -> Hop {
  Hop { contact, from: window.from, to: window.to, slot }
}

pub type Batch {
  pub readonly id: Id,
  pub readonly piece: PieceNumber? = none,  // If it's a piece, `id` is its shipment's.
  pub readonly request: Request,
  pub readonly hops: List<Hop> = [],
  pub is_over_quota: Bool = false,  // It had a route, but the node had no room to keep it.
  pub revision: Int = 0,            // Set by State.save_batch.
}
  // **Order.** A batch leaves each stop only once all of it is there.
  claim if @hops.first() is some(hop) {
    hop.from == @request.from and hop.slot.depart >= @request.ready
  }
  claim every i in 1..@hops.size {
    @hops[i].from == @hops[i - 1].to and @hops[i].slot.depart >= @hops[i - 1].slot.arrive
  }
  claim every hop in @hops { hop.slot.arrive <= @request.deadline }

pub Batch is store.Row, Equal

pub fn Batch.new(id: Id, request: Request, piece: PieceNumber? = none) -> Batch {
  Batch { id, piece, request }
}

// What replies call it.
pub fn Batch.label(self) -> Text {
  if @piece is some(piece) { "{@id}:{piece}" } else { @id }
}

pub fn Batch.cargo(self, number: BatchNumber) -> Cargo {
  Cargo { batch: number, bytes: @request.bytes, priority: @request.priority }
}

pub spec fn Batch.rank(self) -> Int { @request.priority.rank }

pub spec fn Batch.right_of_way(self, horizon: Time) -> RightOfWay {
  RightOfWay { priority: @request.priority, horizon }
}

// Whether it has yet to finish a hop on this contact.
pub spec fn Batch.relies_on(self, contact: Id, now: Time) -> Bool {
  any hop in @hops { hop.contact == contact and hop.slot.arrive > now }
}

// Whether canceling the contact now takes this hop, or one that comes before it.
pub spec fn Batch.is_cut_off(self, hop: Hop, contact: Id, now: Time) -> Bool {
  any lost in @hops {
    lost.contact == contact and lost.slot.arrive > now and lost.slot.depart <= hop.slot.depart
  }
}

// Whether it has a hop on this contact that isn't wholly within these times.
pub spec fn Batch.is_left_out(self, contact: Id, times: Times) -> Bool {
  any hop in @hops { hop.contact == contact and sticks_out(hop.slot, times) }
}

pub spec fn Batch.is_same_job_as(self, other: Batch) -> Bool {
  @id == other.id and @piece == other.piece and @request == other.request
}

// Where the batch's hops leave it.
pub fn Batch.last_stop(self) -> Stop {
  if @hops.last() is some(hop) { hop.to } else { @request.from }
}

// When all of the batch is at its last stop.
pub fn Batch.arrival(self) -> Time {
  claim result >= @request.ready and every hop in @hops { hop.slot.arrive <= result }
  claim result == @request.ready or any hop in @hops { hop.slot.arrive == result }

  if @hops.last() is some(hop) { hop.slot.arrive } else { @request.ready }
}

// A saved batch that isn't routed is undeliverable, and stays at its last stop.
pub fn Batch.is_routed(self) -> Bool {
  claim result == (@hops.size > 0 and @hops[@hops.size - 1].to == @request.to)

  @last_stop() == @request.to
}

pub fn Batch.add_hop(edit self, take hop: Hop) {
  proved require hop.slot.depart >= @arrival()
  proved require hop.from == @last_stop() and hop.slot.arrive <= @request.deadline
  claim @hops == old @hops + [hop]

  @hops.push(hop)
}

// Returns the position of the first hop that departs at this time or later.
fn Batch.first_hop_from(self, time: Time) -> Size {
  claim result <= @hops.size
  claim every i in 0..@hops.size { (i < result) == (@hops[i].slot.depart < time) }

  proof hops_in_order(self)
  @hops.partition_point(hop => hop.slot.depart < time)
}

pub fn Batch.has(self, hop: Hop) -> Bool {
  claim result == @hops.has(hop)

  @hops.get(@first_hop_from(hop.slot.depart)) == hop
}

// Removes and returns the hops that depart at this time or later.
pub fn Batch.cut_from(edit self, time: Time) -> List<Hop> {
  claim every hop: Hop {
    spec was_planned = (old @hops).has(hop)
    @hops.has(hop) == (was_planned and hop.slot.depart < time)
      and result.has(hop) == (was_planned and hop.slot.depart >= time)
  }

  @hops.split_off(@first_hop_from(time))
}

// A batch's claim compares only neighbors, so that it's quick to test when a row is read.
proof fn hops_in_order(batch: Batch) {
  spec hops = batch.hops
  claim every j in 0..hops.size {
    every i in 0..j { hops[i].slot.arrive <= hops[j].slot.depart }
  }
}
