// Parses a line into a message. README.md describes the protocol.
import ./batches { Request }
import ./contacts { Times, Window }
import ./rejection { Rejection }
import ./shipments { Order }
import ./units { ByteCount, max_pieces, Name, Priority, Rate, Time }

pub type Message = command(Command) | look_up(name: Name) | watch(cursor: Int)

// The messages that write.
pub type Command =
  | advertise(name: Name, window: Window)
  | cancel(name: Name)
  | retime(name: Name, times: Times)
  | route(name: Name, request: Request)
  | ship(name: Name, order: Order)
  | drop(name: Name)

// Returns the token in a connection's first line.
pub fn parse_sign_in(line: [u8]) -> Text {
  text = line.utf8() else fail Rejection.auth
  ["AUTH", token] = text.words().list() else fail Rejection.auth
  token
}

pub fn parse(line: [u8]) -> Message {
  text = line.utf8() else fail Rejection.unknown
  match text.words().list()[..] {
    ["CONTACT", name, from, to, start, end, rate] =>
      :command(:advertise(parse_name(name), parse_window(from, to, start, end, rate)))
    ["CANCEL", name] => :command(:cancel(parse_name(name)))
    ["RETIME", name, start, end] => :command(:retime(parse_name(name), parse_times(start, end)))
    ["ROUTE", name, from, to, bytes, priority, ready, deadline] =>
      :command(:route(parse_name(name), parse_request(from, to, bytes, priority, ready, deadline)))
    ["SHIP", name, from, to, bytes, priority, ready, deadline, piece] => {
      request = parse_request(from, to, bytes, priority, ready, deadline)
      :command(:ship(parse_name(name), parse_order(request, piece)))
    }
    ["DROP", name] => :command(:drop(parse_name(name)))
    ["BATCH", name] => :look_up(parse_name(name))
    ["WATCH", cursor] => :watch(parse_number(cursor))
    ["CONTACT" | "CANCEL" | "RETIME" | "ROUTE" | "SHIP" | "DROP" | "BATCH" | "WATCH", ..] =>
      fail Rejection.args
    else => fail Rejection.unknown
  }
}

fn parse_times(start: Str, end: Str) -> Times {
  (opens, closes) = (parse_time(start), parse_time(end))
  if opens >= closes { fail Rejection.bad }

  Times { start: opens, end: closes }
}

fn parse_window(from: Str, to: Str, start: Str, end: Str, rate: Str) -> Window {
  times = parse_times(start, end)
  if from == to { fail Rejection.bad }

  Window {
    from: parse_name(from),
    to: parse_name(to),
    start: times.start,
    end: times.end,
    rate: Rate.of(parse_number(rate)) else fail Rejection.bad,
  }
}

fn parse_request(
  from: Str,
  to: Str,
  bytes: Str,
  priority: Str,
  ready: Str,
  deadline: Str,
) -> Request {
  if from == to { fail Rejection.bad }

  Request {
    from: parse_name(from),
    to: parse_name(to),
    bytes: ByteCount.of(parse_number(bytes)) else fail Rejection.bad,
    priority: Priority.from_name(priority) else fail Rejection.bad,
    ready: parse_time(ready),
    deadline: parse_time(deadline),
  }
}

fn parse_order(request: Request, piece: Str) -> Order {
  piece_bytes = ByteCount.of(parse_number(piece)) else fail Rejection.bad
  if request.bytes > piece_bytes * max_pieces { fail Rejection.bad }

  Order { request, piece_bytes }
}

fn parse_name(word: Str) -> Name { Name.of(word) else fail Rejection.bad }
fn parse_number(word: Str) -> Int { word.parse_digits(10) else fail Rejection.bad }
fn parse_time(word: Str) -> Time { Time.of(parse_number(word)) else fail Rejection.bad }
