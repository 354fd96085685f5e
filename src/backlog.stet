// The batches that have lost a booking, and are waiting to be replanned.
import ./batches { Batch, Hop }
import ./contacts { Cargo }
import ./units { BatchNumber, Priority, Time }

pub type Backlog {
  pub readonly batches: Map<BatchNumber, Batch> = Map(),
  queue: Heap<Cargo> = Heap(),
}
  // Each batch is in the queue just once.
  claim is_heap(@queue.items(), goes_first)
  claim every cargo: Cargo {
    spec is_waiting = @batches.get(cargo.batch) is some(batch) and batch.cargo(cargo.batch) == cargo
    @queue.items().count_of(cargo) == if is_waiting { 1 } else { 0 }
  }

// A batch can only displace lower priorities, so in this order each is replanned just once.
fn goes_first(a: Cargo, b: Cargo) -> Bool {
  (-a.priority.rank, a.batch) < (-b.priority.rank, b.batch)
}

pub fn Backlog.new() -> Backlog { Backlog {} }

pub spec fn Backlog.differs_only_at(self, other: Backlog, number: BatchNumber) -> Bool {
  every n: BatchNumber { n == number or @batches.get(n) == other.batches.get(n) }
}

pub spec fn Backlog.is_at_most(self, priority: Priority) -> Bool {
  every n: BatchNumber {
    if @batches.get(n) is some(batch) { batch.rank() <= priority.rank }
  }
}

pub spec fn Backlog.is_below(self, priority: Priority) -> Bool {
  every n: BatchNumber {
    if @batches.get(n) is some(batch) { batch.rank() < priority.rank }
  }
}

pub fn Backlog.add(edit self, number: BatchNumber, take batch: Batch) {
  proved require not @batches.has(number)
  claim @batches.get(number) == old batch and @differs_only_at(old self, number)

  @queue.push(batch.cargo(number), goes_first)
  @batches[number] = batch
}

// Removes and returns a waiting batch's hops that depart at this time or later.
pub fn Backlog.cut_from(edit self, number: BatchNumber, time: Time) -> List<Hop> {
  proved require @batches.has(number)
  spec was = (old @batches)[number]
  claim @differs_only_at(old self, number)
  claim @batches.get(number) is some(batch) and batch.is_same_job_as(was) and every hop: Hop {
    batch.hops.has(hop) == (was.hops.has(hop) and hop.slot.depart < time)
      and result.has(hop) == (was.hops.has(hop) and hop.slot.depart >= time)
  }

  @batches[number].cut_from(time)
}

// Removes the oldest batch of the highest priority.
pub fn Backlog.pop(edit self) -> (BatchNumber, Batch)? {
  claim if result is some((number, batch)) {
    (old @batches).get(number) == batch
      and not @batches.has(number)
      and @differs_only_at(old self, number)
      and @is_at_most(batch.request.priority)
  } else {
    every n: BatchNumber { not @batches.has(n) and not (old @batches).has(n) }
  }

  prove every n: BatchNumber {
    if @batches.get(n) is some(other) { @queue.items().has(other.cargo(n)) }
  }

  number = (try @queue.pop(goes_first)).batch
  prove @batches.has(number)  // So the panic can't happen.
  (number, @batches.swap_remove(number) else panic("a queued batch is waiting"))
}
