// Forgets batches and shipments, and frees their room. That books nothing and moves no other batch,
// so unlike a Planner, it needs no horizon. An Eraser lasts for one change to the State.
import ./network { Network }
import ./shipments { Shipment }
import ./state { State }
import ./units { BatchNumber, Id }

pub type Eraser {
  pub readonly network: Network,
  pub readonly began_valid: ProofOnly<Bool>,  // Whether the State was valid when the change began.
}

// Whether the bookings are just those of the batches that are left.
pub spec fn Eraser.agrees_with(self, state: State) -> Bool {
  @network.is_copy_of(state.contacts)
    and every number: BatchNumber { @network.agrees_with(number, state.batches.row(number)) }
}

pub fn Eraser.new(state: State) -> Eraser {
  claim result.began_valid == state.is_valid()
  claim every id: Id { result.network.contact(id) == state.contacts.row(id) }
  claim if result.began_valid { result.agrees_with(state) }

  Eraser { network: Network.load(state.contacts), began_valid: proof_only(state.is_valid()) }
}

pub fn Eraser.forget_batch(edit self, edit state: State, number: BatchNumber) {
  proved require if @began_valid { @agrees_with(state) }
  claim if @began_valid { @agrees_with(state) }
  claim @network.has_windows_of(old @network)
  claim every n: BatchNumber {
    state.batches.row(n) == if n == number { none } else { (old state).batches.row(n) }
  }

  batch = state.batch(number)
  @network.release(batch.cargo(number), batch.hops)
  state.remove_batch(number)
}

// Forgets all of its pieces too.
pub fn Eraser.forget_shipment(edit self, edit state: State, id: Id, shipment: Shipment) {
  proved require state.shipments.row(id) == shipment
  proved require if @began_valid { @agrees_with(state) and state.has_whole_shipments() }
  claim if @began_valid { @agrees_with(state) and state.has_whole_shipments() }
  claim @network.has_windows_of(old @network)
  claim every n: BatchNumber {
    state.batches.row(n) == if shipment.pieces.has(n) { none } else { (old state).batches.row(n) }
  }

  claim every other: Id {
    state.shipments.row(other) == if other == id { none } else { (old state).shipments.row(other) }
  }

  for done, number in shipment.pieces {
    invariant if @began_valid { @agrees_with(state) }
    invariant every n: BatchNumber {
      state.batches.row(n)
        == if shipment.pieces[..done].has(n) { none } else { (old state).batches.row(n) }
    }

    @forget_batch(edit state, number)
  }

  state.shipments.remove(id)
}

// Saves the contacts that have had room freed.
pub fn Eraser.finish(self, edit state: State) {
  proved require if @began_valid {
    @agrees_with(state) and state.has_fresh_numbers() and state.has_whole_shipments()
  }

  claim if @began_valid {
    state.is_valid() and every id: Id { state.contacts.row(id) == @network.contact(id) }
  }

  @network.save(edit state.contacts)
}
