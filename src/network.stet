// A working copy of the contacts, arranged for searching. One request may plan thousands of
// batches, so it reads the contacts from the store once, and saves the ones it edited at its end.
import ./contacts { Cargo, Contact, Slot }
import ./units { Id, Stop, Time }

// A contact is shared with the store until its first edit.
pub data Link { id: Id, contact: Frozen<Contact> }

// A link's position in `Network.links`.
pub type LinkIndex = Size

pub type Network {
  pub readonly links: List<Link> = [],
  pub readonly departures: Map<Stop, List<LinkIndex>> = Map(),
  pub readonly edited: Set<LinkIndex> = Set(),
}

pub fn Network.new() -> Network { Network {} }

pub fn Network.add(edit self, id: Id, take contact: Frozen<Contact>) {
  @departures.get_or_insert(contact.window.from, []).push(@links.size)
  @links.push(Link { id, contact })
}

pub fn Network.book(edit self, link: LinkIndex, cargo: Cargo, ready: Time) -> Slot? {
  @edited.add(link)
  @links[link].contact.edit_value(contact => contact.book(cargo, ready))
}
