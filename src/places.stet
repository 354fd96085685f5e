// Each signed-in connection takes one of its caller's places.
import ./quotas { connections_per_caller }
import ./units { Name }

// Places are numbered, and not just counted, since a cleanup has to be safe to repeat.
pub type Register { taken: Map<Name, Set<Int>> = Map(), places_issued: Int = 0 }

pub shared port Places = Register { has_free_place, take_place, give_back }

default Places = Register {}

// It's given back however the connection ends.
pub unique type Place { caller: Name, number: Int } cleanup Places.give_back(caller, number)

fn Register.has_free_place(self, caller: Name) -> Bool {
  (@taken.get(caller)?.size else 0) < connections_per_caller
}

fn Register.take_place(edit self, caller: Name) -> Place? {
  if not @has_free_place(caller) { return none }

  @places_issued += 1
  @taken.get_or_insert(caller, Set()).add(@places_issued)
  Place { caller, number: @places_issued }
}

fn Register.give_back(edit self, caller: Name, number: Int) { @taken[caller].swap_remove(number) }
