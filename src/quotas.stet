import ./units { Priority }

pub const connections_per_caller = 256

// The most that the node holds, for all callers together. These bound the time and memory of one
// request, so that a cancellation is never too large to carry out. Tests pass smaller ones.
pub data Quotas {
  contacts: Size = 10_000,
  ordinary: Admission = Admission { batches: 10_000, hops: 100_000 },
  urgent: Admission = Admission { batches: 11_000, hops: 110_000 },
  hops_to_replan: Size = 200_000,  // The rest is for replanning, which may make routes longer.
}

// A new batch is refused if the node would then have more than this, counting every priority.
pub data Admission { batches: Size, hops: Size }

pub fn Quotas.to_admit(self, priority: Priority) -> Admission {
  match priority {
    :bulk | :normal => @ordinary
    :urgent => @urgent
  }
}
