// A working copy of the contacts, arranged for searching. One request may plan thousands of
// batches, so it reads the contacts from the store once, and saves the ones it edited at its end.
import ./batches { Hop }
import ./contacts { Booked, Booking, Cargo, Contact, RightOfWay }
import ./units { Id, Stop, Time }

// A contact is shared with the store until its first edit.
pub data Link { id: Id, contact: Frozen<Contact> }

// A link's position in `Network.links`.
pub type LinkIndex = Size

pub type Network {
  pub readonly links: List<Link> = [],
  pub readonly departures: Map<Stop, List<LinkIndex>> = Map(),
  pub readonly edited: Set<LinkIndex> = Set(),
  indexes: Map<Id, LinkIndex> = Map(),
}
  // A stop's departures are exactly the links that leave it.
  claim every link in 0..@links.size {
    @departures.get(@links[link].contact.window.from) is some(links) and links.has(link)
  }
  claim every stop, links in @departures {
    every link in links {
      link < @links.size and @links[link].contact.window.from == stop
    }
  }

pub fn Network.new() -> Network { Network {} }

pub fn Network.add(edit self, id: Id, take contact: Frozen<Contact>) {
  @departures.get_or_insert(contact.window.from, []).push(@links.size)
  @indexes[id] = @links.size
  @links.push(Link { id, contact })
}

pub fn Network.booking_count(self) -> Int { @links.sum(link => link.contact.bookings.size) }

pub fn Network.book(
  edit self,
  link: LinkIndex,
  cargo: Cargo,
  ready: Time,
  right: RightOfWay,
) -> Booked? {
  @edited.add(link)
  @links[link].contact.edit_value(contact => contact.book(cargo, ready, right))
}

pub fn Network.release(edit self, cargo: Cargo, hops: [Hop]) {
  for hop in hops {
    link = @link_to_edit(hop.contact)
    @links[link].contact.edit_value(contact => contact.release(Booking { cargo, slot: hop.slot }))
  }
}

pub fn Network.withdraw(edit self, id: Id, now: Time) -> List<Booking> {
  link = @link_to_edit(id)
  @links[link].contact.edit_value(contact => contact.withdraw(now))
}

fn Network.link_to_edit(edit self, id: Id) -> LinkIndex {
  link = @indexes.get(id) else panic("every stored contact is in the network")
  @edited.add(link)
  link
}
