// A contact is a window in which one stop can send to another.
import server/store
import ./units { Rate, Stop, Time }

// It's open from `start` up to `end`, in one direction.
pub data Window { from: Stop, to: Stop, start: Time, end: Time, rate: Rate }
  where from != to and start < end

pub type Contact { pub readonly window: Window }

pub Contact is store.Row, Equal

pub fn Contact.new(window: Window) -> Contact { Contact { window } }
