// A node with no network, disk or clock, for tests of the commands.
import server/saved_state
import ./commands
import ./expiry
import ./memory
import ./protocol
import ./queries
import ./quotas { Quotas }
import ./state { State }
import ./units { Name, Notice, Time }

pub data Node {
  state: State = State.new(),
  now: Time = 0,
  notice: Notice = 0,
  quotas: Quotas = Quotas {},
}

// Returns a node that has accepted these lines.
pub fn node_after(lines: [Str], notice: Notice = 0) -> Node {
  var node = Node { notice }
  for line in lines {
    expect not node.send(line).any(reply => reply.starts_with("ERR"))
  }

  node
}

// Handles a line as talk.stet does. Returns the lines after the "OK", or the one line of an error.
pub fn Node.send(edit self, line: Str, caller: Name = "me") -> List<Text> {
  var draft = copy @state
  lines = @respond(edit draft, caller, line) catch reason { return ["ERR {reason.name}"] }

  expect follows_rules(@state, draft)
  @state = draft
  lines
}

// Does what the server does once a minute.
pub fn Node.tidy_at(edit self, now: Time) {
  before = copy @state
  @now = now
  expiry.forget_old(edit @state, now)
  expect follows_rules(before, @state)
}

fn Node.respond(self, edit state: State, caller: Name, line: Str) -> List<Text> {
  message = protocol.parse(line)
  most_lines = memory.most_lines(state, caller, message, @quotas)
  lines = match message {
    :command(command) => commands.run(edit state, caller, command, @now, @notice, @quotas)
    :look_up(name) => queries.look_up(state, caller, name)
    :watch(cursor) => queries.news(state, caller, cursor)
  }

  expect lines.size <= most_lines
  lines
}

pub fn follows_rules(before: State, after: State) -> Bool {
  var tx = saved_state.fake_tx("", Moment.epoch())
  saved_state.run_rules(before, after, edit tx)
  tx.broken_rule is none
}
