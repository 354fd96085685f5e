// The stored data, and the rules that every change to it has to follow.
import server/saved_state
import server/store
import ./batches { Batch }
import ./contacts { Contact }
import ./units { BatchNumber, Id }

data BatchIndexes { id: store.Index<Id> }

BatchIndexes is store.Indexes<BatchNumber, Batch> {
  fn add_keys(edit self, _number: BatchNumber, batch: Batch) { @id.add_unique(batch.id) }
}

pub type State {
  pub contacts: store.Table<Id, Frozen<Contact>> = store.Table(),
  pub readonly batches: store.Table<BatchNumber, Batch, store.InMemory, BatchIndexes> =
    store.Table(),
  batches_numbered: Int = 0,
}

pub State is store.Tables

pub const database = saved_state.Database<State>.new()

pub fn State.new() -> State { State {} }

pub State is saved_state.Stored {
  fn rules(_before: State, _after: State, edit _tx: saved_state.Tx) {}
}

pub fn State.find_batch(self, id: Id) -> (BatchNumber, Batch)? { @batches.find(it => it.id, id) }

pub fn State.batch(self, number: BatchNumber) -> Batch {
  @batches.get(number) else panic("a booking's batch is stored")
}

pub fn State.new_batch_number(edit self) -> BatchNumber {
  @batches_numbered += 1
  BatchNumber(@batches_numbered)
}

pub fn State.save_batch(edit self, number: BatchNumber, take batch: Batch) {
  @batches.put(number, batch)
}
