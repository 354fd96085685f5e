// The most that the node holds, for all callers together. These bound the time and memory of one
// request, so that a cancellation is never too large to carry out. Tests pass smaller ones.
pub data Quotas {
  contacts: Size = 10_000,
  batches: Size = 10_000,
  hops_to_admit: Size = 100_000,   // A new batch is refused if the node would then have more hops.
  hops_to_replan: Size = 200_000,  // The rest is for replanning, which may make routes longer.
}
