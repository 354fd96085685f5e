// Lemmas for the claims about contacts.
part of contacts

// A contact's claim compares only neighbors, so that it's quick to test when a row is read.
pub proof fn bookings_in_order(contact: Contact) {
  spec bookings = contact.bookings
  claim every j in 0..bookings.size {
    every i in 0..j { bookings[i].slot.arrive <= bookings[j].slot.depart }
  }
}

// The first bookings' bytes fit in the part of the window that ends with the last of them.
proof fn booked_bytes_fit(contact: Contact, count: Int) {
  require 0 <= count <= contact.bookings.size

  spec end = if count == 0 { contact.window.start } else { contact.bookings[count - 1].slot.arrive }
  claim contact.bookings[..count].sum(booking => booking.cargo.bytes) * 1_000
    <= (end - contact.window.start) * contact.window.rate

  if count > 0 { booked_bytes_fit(contact, count - 1) }
}
