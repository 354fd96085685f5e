// The promises that several commands make, each about the State before and after a change. None of
// this runs.
import ./batches { Batch, Hop }
import ./contacts { Cargo }
import ./reports
import ./state { State }
import ./units { BatchNumber, Priority, Time }

// No hop before the horizon is lost or added.
pub spec fn keeps_begun_hops(before: State, after: State, horizon: Time) -> Bool {
  every hop: Hop {
    every cargo: Cargo {
      if hop.slot.depart < horizon {
        after.is_planned(hop, cargo) == before.is_planned(hop, cargo)
      }
    }
  }
}

// No batch is dropped. Each that changes is listed in the reply, and is undeliverable only if it
// has no way left or is over the quota.
pub spec fn accounts_for_batches(
  before: State,
  after: State,
  reply: [Text],
  horizon: Time,
) -> Bool {
  every number: BatchNumber {
    if before.batches.row(number) is some(was) {
      after.batches.row(number) is some(batch)
        and batch.is_same_job_as(was)
        and if batch != was { is_accounted_for(after, number, reply, horizon) }
    }
  }
}

// A change to a window hits some batches. Each of those is accounted for in the same way, and any
// other changes only to make room for one of them that has a higher priority.
pub spec fn replans_those_hit(
  before: State,
  after: State,
  reply: [Text],
  horizon: Time,
  is_hit: fn(Batch) -> Bool,
) -> Bool {
  every number: BatchNumber {
    if before.batches.row(number) is some(was) {
      if is_hit(was) {
        is_accounted_for(after, number, reply, horizon)
      } else {
        after.batches.row(number) == was or any n: BatchNumber {
          before.batches.row(n) is some(other) and is_hit(other) and other.rank() > was.rank()
        }
      }
    }
  }
}

// No batch of this priority or a higher one changes.
pub spec fn changes_only_below(before: State, after: State, priority: Priority) -> Bool {
  every number: BatchNumber {
    if before.batches.row(number) is some(was) and was.rank() >= priority.rank {
      after.batches.row(number) == was
    }
  }
}

spec fn is_accounted_for(state: State, number: BatchNumber, reply: [Text], horizon: Time) -> Bool {
  state.batches.row(number) is some(batch)
    and reply.has(reports.outcome(batch))
    and state.has_done_its_best(number, batch, horizon)
}
