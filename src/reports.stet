// The lines that tell a caller about a batch or a shipment. README.md describes them.
import ./batches { Batch, Hop }
import ./shipments { Shipment }
import ./state { State }
import ./units { Id }

// The batch's outcome, followed by its hops.
pub fn in_full(batch: Batch) -> List<Text> { [outcome(batch)] + batch.hops.map(hop_line) }

pub fn outcome(batch: Batch) -> Text {
  claim result.starts_with(if batch.is_routed() { "ROUTED " } else { "UNDELIVERABLE " })

  if batch.is_routed() {
    "ROUTED {batch.label()} {batch.arrival()}"
  } else if batch.is_over_quota {
    "UNDELIVERABLE {batch.label()} {batch.last_stop()} full"
  } else {
    "UNDELIVERABLE {batch.label()} {batch.last_stop()}"
  }
}

fn hop_line(hop: Hop) -> Text {
  "HOP {hop.contact} {hop.from} {hop.to} {hop.slot.depart} {hop.slot.arrive}"
}

// The shipment's summary, followed by each piece's outcome and hops.
pub fn shipment_in_full(state: State, id: Id, shipment: Shipment) -> List<Text> {
  [summary(state, id, shipment)] + shipment.pieces.flat_map(number => in_full(state.batch(number)))
}

pub fn summary(state: State, id: Id, shipment: Shipment) -> Text {
  claim result.starts_with(if state.is_complete(shipment) { "COMPLETE " } else { "SHORT " })

  var arrival = 0, short_by = 0
  for number in shipment.pieces {
    (is_routed, at, bytes) =
      state.read_batch(number, piece => (piece.is_routed(), piece.arrival(), piece.request.bytes))
    if is_routed { arrival = max(arrival, at) } else { short_by += bytes }
  }

  if short_by == 0 { "COMPLETE {id} {arrival}" } else { "SHORT {id} {short_by}" }
}
