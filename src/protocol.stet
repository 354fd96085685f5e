// Parses a line into a request. README.md describes the protocol.
import ./contacts { Window }
import ./rejection { Rejection }
import ./units { Name, Rate, Time }

pub type Command = advertise(name: Name, window: Window)

// Returns the token in a connection's first line.
pub fn parse_sign_in(line: [u8]) -> Text {
  text = line.utf8() else fail Rejection.auth
  ["AUTH", token] = text.words().list() else fail Rejection.auth
  token
}

pub fn parse(line: [u8]) -> Command {
  text = line.utf8() else fail Rejection.unknown
  match text.words().list()[..] {
    ["CONTACT", name, from, to, start, end, rate] =>
      :advertise(parse_name(name), parse_window(from, to, start, end, rate))
    ["CONTACT", ..] => fail Rejection.args
    else => fail Rejection.unknown
  }
}

fn parse_window(from: Str, to: Str, start: Str, end: Str, rate: Str) -> Window {
  (opens, closes) = (parse_time(start), parse_time(end))
  if from == to or opens >= closes { fail Rejection.bad }

  Window {
    from: parse_name(from),
    to: parse_name(to),
    start: opens,
    end: closes,
    rate: Rate.of(parse_number(rate)) else fail Rejection.bad,
  }
}

fn parse_name(word: Str) -> Name { Name.of(word) else fail Rejection.bad }
fn parse_number(word: Str) -> Int { word.parse_digits(10) else fail Rejection.bad }
fn parse_time(word: Str) -> Time { Time.of(parse_number(word)) else fail Rejection.bad }
