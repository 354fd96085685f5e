// The lines that tell a caller about a batch. README.md describes them.
import ./batches { Batch, Hop }

// The batch's outcome, followed by its hops.
pub fn in_full(batch: Batch) -> List<Text> { [outcome(batch)] + batch.hops.map(hop_line) }

pub fn outcome(batch: Batch) -> Text {
  claim result.starts_with(if batch.is_routed() { "ROUTED " } else { "UNDELIVERABLE " })

  if batch.is_routed() {
    "ROUTED {batch.id} {batch.arrival()}"
  } else if batch.is_over_quota {
    "UNDELIVERABLE {batch.id} {batch.last_stop()} full"
  } else {
    "UNDELIVERABLE {batch.id} {batch.last_stop()}"
  }
}

fn hop_line(hop: Hop) -> Text {
  "HOP {hop.contact} {hop.from} {hop.to} {hop.slot.depart} {hop.slot.arrive}"
}
