// Names, times and amounts. Each one's range is part of its type, so it's checked once, where it's
// read from a request or from the disk.

// Milliseconds since 1970 in UTC, up to the end of the year 9999.
pub type Time = Int where 0 <= it <= 253_402_300_799_999

const last_time: Time = 253_402_300_799_999

pub fn time_of(now: Moment) -> Time {
  Time.of(now.ms()) else panic("the clock is set to before 1970 or after 9999")
}

// How many milliseconds a sender gets between a change and the first hop that it books or moves.
pub type Notice = Int where 0 <= it <= 3_600_000

// A change books and displaces only hops that depart at its horizon or later.
pub fn horizon_of(now: Time, notice: Notice) -> Time {
  claim result >= now
  claim every depart in 0..last_time { (depart < result) == (depart < now + notice) }

  min(now + notice, last_time)  // No hop can depart that late, so a later horizon means the same.
}

pub type ByteCount = Int where 1 <= it <= 1_000_000_000_000_000
pub type Rate = Int where 1 <= it <= 1_000_000_000_000  // In bytes a second.

pub table Priority | rank: Int {
  bulk             | 0
  normal           | 1
  urgent           | 2
}

// Batches are numbered in the order that they were first routed.
pub type BatchNumber = distinct Int

pub const max_pieces = 1_000

// A piece's place in its shipment.
pub type PieceNumber = Int where 1 <= it <= max_pieces

pub type Name = Text where is_name(it)

// A satellite, a ground station or any other place where a batch can wait.
pub type Stop = Name

// Stands for a contact, a batch or a shipment. It begins with its owner's name, so two callers'
// names never clash, and a caller has no way to name what belongs to another.
pub type Id = Text

pub fn id_of(owner: Name, name: Name) -> Id { "{owner}/{name}" }
pub fn owner_of(id: Id) -> Text { id.cut('/').0 }

fn is_name(text: Str) -> Bool {
  1 <= text.size <= 32 and text.bytes.all(c => c is 'a'..='z' | '0'..='9' | '-' | '_' | '.')
}
