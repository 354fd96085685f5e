// Sends random requests to a small world, and judges each reply by a slow model of the spec. The
// model knows only what was asked and answered, and calls none of the planning code.
import random
import ./node { Node }

const stops = ["a", "b", "c", "d"]
const priorities = ["bulk", "normal", "urgent"]

data Pass { from: Text, to: Text, start: Int, end: Int, rate: Int, canceled_at: Int? = none }
data Step { pass: Text, from: Text, to: Text, depart: Int, arrive: Int }

data Job {
  from: Text,
  to: Text,
  bytes: Int,
  rank: Int,
  ready: Int,
  deadline: Int,
  steps: List<Step> = [],
  arrival: Int? = none,  // As the node reported it. It's none if the job is undeliverable.
}

// A job's position in `jobs` is its name.
data World { node: Node = Node {}, passes: Map<Text, Pass> = Map(), jobs: List<Job> = [] }

fn number(word: Str) -> Int { word.to_int() else panic("a reply has a number here") }

fn Step.collides_with(self, other: Step) -> Bool {
  @pass == other.pass and @depart < other.arrive and other.depart < @arrive
}

fn Job.stop_after(self, steps: [Step]) -> Text {
  if steps.last() is some(s) { s.to } else { @from }
}

fn Job.time_after(self, steps: [Step]) -> Int { steps.last()?.arrive else @ready }

// ## What must hold after every request

fn World.check_route(self, job: Job) {
  for i, step in job.steps {
    pass = @passes.get(step.pass) else panic("a hop is on a window that was advertised")
    expect step.from == pass.from and step.to == pass.to
    expect pass.start <= step.depart
      and step.arrive <= min(pass.end, pass.canceled_at else pass.end)
    expect (step.arrive - step.depart) * pass.rate >= job.bytes * 1_000
    expect step.from == job.stop_after(job.steps[..i])
    expect step.depart >= job.time_after(job.steps[..i])
  }

  if job.arrival is some(arrival) {
    expect job.stop_after(job.steps) == job.to and job.time_after(job.steps) == arrival
    expect arrival <= job.deadline
  }
}

fn World.check_capacity(self) {
  for id, pass in @passes {
    booked = @jobs.sum(job => job.bytes * job.steps.count(step => step.pass == id))
    expect booked * 1_000 <= (pass.end - pass.start) * pass.rate
  }

  steps = @jobs.flat_map(job => job.steps)
  for i, step in steps {
    expect not steps[..i].any(other => step.collides_with(other))
  }
}

// ## The earliest arrival, by trying every millisecond of every window

fn World.earliest_arrival(self, job: Job, done: [Step], taken: [Step]) -> Int? {
  var reached = Map.of_pairs([(job.stop_after(done), job.time_after(done))])
  for depart in @node.now..job.deadline {
    for id, pass in @passes {
      if pass.canceled_at is not none or not pass.start <= depart < pass.end { continue }
      if not (reached.get(pass.from) is some(time) and time <= depart) { continue }

      var arrive = depart
      while (arrive - depart) * pass.rate < job.bytes * 1_000 { arrive += 1 }
      step = Step { pass: id, from: pass.from, to: pass.to, depart, arrive }
      if arrive > min(pass.end, job.deadline) { continue }
      if taken.any(other => step.collides_with(other)) { continue }
      reached[pass.to] = min(arrive, reached.get(pass.to) else arrive)
    }
  }

  reached.get(job.to)
}

// The steps that a job has to work around. Among the jobs that one request plans, which are
// `planned`, an older one goes before a younger one of the same priority.
fn World.steps_in_the_way(self, name: Int, rank: Int, planned: [Int]) -> List<Step> {
  var taken = List<Step>()
  for other, job in @jobs {
    is_ahead = job.rank > rank or (job.rank == rank and (other < name or not planned.has(other)))
    taken.extend(job.steps.filter(step => is_ahead or step.depart < @node.now))
  }

  taken
}

// ## Judging a reply

fn World.read_job(edit self, name: Int) {
  lines = @node.send("BATCH {name}")
  @jobs[name].steps = lines[1..].map(line => {
    ["HOP", pass, from, to, depart, arrive] = line.words().list() else panic("it isn't a hop")
    Step { pass, from, to, depart: number(depart), arrive: number(arrive) }
  })

  @jobs[name].arrival = match lines[0].words().list() {
    ["ROUTED", _, arrival, ..] => some(number(arrival))
    ["UNDELIVERABLE", _, stop, ..] if stop == @jobs[name].stop_after(@jobs[name].steps) => none
    else => panic("it isn't this batch's outcome")
  }
}

fn World.is_cut_off(self, step: Step) -> Bool {
  @passes.get(step.pass)?.canceled_at is some(time) and step.arrive > time
}

fn World.judge(edit self, reply: [Text]) {
  outcomes = reply.filter(line => not line.starts_with("HOP"))
  listed = outcomes.map(line => number(line.words().list()[1].trim_prefix("me/")))
  expect Set.of(listed).size == listed.size

  before = copy @jobs
  for name in 0..@jobs.size { @read_job(name) }
  @check_capacity()

  for name, job in @jobs {
    @check_route(job)
    if not listed.has(name) {
      expect job == before[name]
      continue
    }

    // It's listed only if it's new, or has lost a step to a cancellation or a higher priority.
    old_steps = before[name].steps
    higher = @jobs.filter(other => other.rank > job.rank).flat_map(other => other.steps)
    expect old_steps.is_empty() or old_steps.any(step => {
      @is_cut_off(step) or higher.any(other => step.collides_with(other))
    })

    done = old_steps.filter(step => step.depart < @node.now and not @is_cut_off(step))
    expect job.steps.first_items(done.size) == done
    expect job.steps[done.size..].all(step => step.depart >= @node.now)
    expect job.arrival == @earliest_arrival(job, done, @steps_in_the_way(name, job.rank, listed))
  }
}

// ## Random requests

fn two_stops(edit rng: random.Rng) -> (Str, Str) {
  from = rng.below(4)
  (stops[from], stops[(from + 1 + rng.below(3)) % 4])
}

fn World.advertise(edit self, edit rng: random.Rng) {
  (from, to) = two_stops(edit rng)
  start = max(@node.now - 3, 0) + rng.below(25)
  end = max(start, @node.now) + 1 + rng.below(20)
  rate = [700, 1_000, 3_000][rng.below(3)]
  expect @node.send("CONTACT {@passes.size} {from} {to} {start} {end} {rate}") == []
  id: Text = "me/{@passes.size}"
  @passes[id] = Pass { from, to, start, end, rate }
}

fn World.cancel(edit self, edit rng: random.Rng) {
  name = rng.below(@passes.size)
  edit pass = @passes.get("me/{name}") else panic("the passes are numbered from 0")
  if pass.canceled_at is none { pass.canceled_at = @node.now }
  @judge(@node.send("CANCEL {name}"))
}

fn World.route(edit self, edit rng: random.Rng) {
  (from, to) = two_stops(edit rng)
  (bytes, rank) = (1 + rng.below(8), rng.below(3))
  (ready, deadline) = (rng.below(@node.now + 15), @node.now + rng.below(60))
  job = Job { from, to, bytes, rank, ready, deadline }
  name = @jobs.size
  reply = @node.send("ROUTE {name} {from} {to} {bytes} {priorities[rank]} {ready} {deadline}")
  if reply == ["ERR undeliverable"] {
    expect @earliest_arrival(job, [], @steps_in_the_way(name, rank, [])) is none
    return
  }

  // If it could have arrived as early without displacing anyone, it did.
  polite = @earliest_arrival(job, [], @jobs.flat_map(other => other.steps))
  @jobs.push(job)
  @judge(reply)
  if polite == @jobs[name].arrival { expect reply.size == 1 + @jobs[name].steps.size }
}

test "every reply agrees with a model of the spec" (seed: u64, is_dense: Bool) {
  var rng = random.new(seed), world = World {}

  // A sparse world strands more batches, and a dense one gives them other ways to compete for.
  for _ in 0..(if is_dense { 30 } else { 10 }) { world.advertise(edit rng) }
  for _ in 0..80 {
    match rng.below(10) {
      0..=1 => world.advertise(edit rng)
      2..=3 => world.cancel(edit rng)
      4 => world.node.now += rng.below(6)
      else => world.route(edit rng)
    }
  }
}
