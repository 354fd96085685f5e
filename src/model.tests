// Sends random requests to a small world, and judges each reply by a slow model of the spec. The
// model knows only what was asked and answered, and calls none of the planning code.
import random
import ./node { Node }
import ./quotas { Admission, Quotas }

const day = 86_400_000
const stops = ["a", "b", "c", "d"]
const callers = ["ann", "ann2", "bo"]  // One name begins with another, and mustn't see its news.
const priorities = ["bulk", "normal", "urgent"]

data Pass { from: Text, to: Text, start: Int, end: Int, rate: Int, canceled_at: Int? = none }
data Step { pass: Text, from: Text, to: Text, depart: Int, arrive: Int }

data Job {
  from: Text,
  to: Text,
  bytes: Int,
  rank: Int,
  ready: Int,
  deadline: Int,
  steps: List<Step> = [],
  was_turned_away: Bool = false,  // It had a route, but that was over the quota of hops.
}

// A shipment as it was asked for. Its pieces are jobs, with ids such as "ann/3:1".
data Load { whole: Job, piece_bytes: Int }

// A sparse world strands more batches, and a dense one gives them other ways to compete for. In a
// chain, each window leads to the next stop, so routes are long and cross each other often.
type Shape = sparse | dense | chain

data World {
  shape: Shape,
  node: Node = Node {},
  passes: Map<Text, Pass> = Map(),
  jobs: Map<Text, Job> = Map(),  // The oldest is first.
  loads: Map<Text, Load> = Map(),
  waiting: Set<Text> = Set(),  // The jobs that have lost a step, and have yet to be replanned.
  // The jobs that were planned since their owners last watched, in order.
  unheard: List<Text> = [],
  cursors: Map<Text, Int> = Map(),
}

fn number(word: Str) -> Int { word.to_int() else panic("a reply has a number here") }

fn Step.collides_with(self, other: Step) -> Bool {
  @pass == other.pass and @depart < other.arrive and other.depart < @arrive
}

fn Job.stop_after(self, steps: [Step]) -> Text {
  if steps.last() is some(s) { s.to } else { @from }
}

fn Job.time_after(self, steps: [Step]) -> Int { steps.last()?.arrive else @ready }

fn Job.arrival(self) -> Int? {
  if @stop_after(@steps) == @to { @time_after(@steps) } else { none }
}

fn Job.outcome(self, id: Str) -> Text {
  reason = if @was_turned_away { " full" } else { "" }
  arrival = @arrival() else return "UNDELIVERABLE {id} {@stop_after(@steps)}{reason}"
  "ROUTED {id} {arrival}"
}

fn Job.report(self, id: Str) -> List<Text> {
  [@outcome(id)] + @steps.map(s => "HOP {s.pass} {s.from} {s.to} {s.depart} {s.arrive}")
}

fn Load.cut(self) -> List<Job> {
  var pieces = List<Job>(), left = @whole.bytes
  while left > 0 {
    pieces.push(Job { ..@whole, bytes: min(left, @piece_bytes) })
    left -= @piece_bytes
  }

  pieces
}

// The id that a request uses, which for a piece is its shipment's.
fn name_of(id: Str) -> Text { id.cut(':').0 }

// The ids of a shipment's pieces, or of the one batch by that name.
fn World.jobs_named(self, id: Str) -> List<Text> { @jobs.keys().filter(job => name_of(job) == id) }

fn World.summary(self, id: Str) -> Text {
  pieces = @jobs_named(id).map(piece => @jobs[piece])
  stranded = pieces.filter(job => job.arrival() is none)
  if not stranded.is_empty() { return "SHORT {id} {stranded.sum(job => job.bytes)}" }

  last = pieces.filter_map(job => job.arrival()).max() else panic("a shipment has a piece")
  "COMPLETE {id} {last}"
}

fn World.load_report(self, id: Str) -> List<Text> {
  [@summary(id)] + @jobs_named(id).flat_map(piece => @jobs[piece].report(piece))
}

fn World.horizon(self) -> Int { @node.now + @node.notice }

// Sends a request about an id, such as "ann/3", from its owner.
fn World.send(edit self, verb: Str, id: Str, rest: Str = "") -> List<Text> {
  [caller, name] = id.split('/').list() else panic("an id has an owner and a name")
  @node.send("{verb} {name} {rest}", caller)
}

// ## What must hold after every request

fn World.check_route(self, job: Job) {
  for i, step in job.steps {
    pass = @passes.get(step.pass) else panic("a hop is on a window that was advertised")
    expect step.from == pass.from and step.to == pass.to
    expect pass.start <= step.depart
      and step.arrive <= min(pass.end, pass.canceled_at else pass.end)
    expect (step.arrive - step.depart) * pass.rate >= job.bytes * 1_000
    expect step.from == job.stop_after(job.steps[..i])
    expect step.depart >= job.time_after(job.steps[..i])
    expect step.arrive <= job.deadline
  }
}

fn World.check_capacity(self) {
  for id, pass in @passes {
    booked = @jobs.values().sum(job => job.bytes * job.steps.count(step => step.pass == id))
    expect booked * 1_000 <= (pass.end - pass.start) * pass.rate
  }

  steps = @steps_in_the_way(0)
  for i, step in steps {
    expect not steps[..i].any(other => step.collides_with(other))
  }
}

fn World.step_count(self) -> Int { @jobs.values().sum(job => job.steps.size) }

fn World.check(edit self) {
  expect @step_count() <= @node.quotas.hops_to_replan
  for id, job in copy @jobs {
    if name_of(id) == id { expect @send("BATCH", id) == job.report(id) }
    @check_route(job)
  }

  for id in @loads.keys() { expect @send("BATCH", id) == @load_report(id) }
  expect @node.state.batches.size() == @jobs.size  // No piece outlives its shipment.

  @check_capacity()
}

// ## The earliest arrival, by trying every millisecond of every window

// Returns the step that leaves at this time, if the window is open for it and nothing is in its
// way.
fn World.try_step(self, job: Job, id: Str, depart: Int, taken: [Step]) -> Step? {
  pass = try @passes.get(id)
  if pass.canceled_at is not none or not pass.start <= depart < pass.end { return none }

  var arrive = depart
  while (arrive - depart) * pass.rate < job.bytes * 1_000 { arrive += 1 }
  if arrive > min(pass.end, job.deadline) { return none }

  step = Step { pass: id, from: pass.from, to: pass.to, depart, arrive }
  if taken.any(other => step.collides_with(other)) { none } else { step }
}

// The job goes on from the end of its steps, and may displace the ranks that are below `right`, and
// also the jobs with these ids.
fn World.earliest_arrival(self, job: Job, right: Int, also: [Text] = []) -> Int? {
  taken = @steps_in_the_way(right, also)
  var reached = Map.of_pairs([(job.stop_after(job.steps), job.time_after(job.steps))])
  for depart in @horizon()..job.deadline {
    for id, pass in @passes {
      if not (reached.get(pass.from) is some(time) and time <= depart) { continue }
      step = @try_step(job, id, depart, taken) else continue
      reached[pass.to] = min(step.arrive, reached.get(pass.to) else step.arrive)
    }
  }

  reached.get(job.to)
}

fn World.steps_in_the_way(self, right: Int, also: [Text] = []) -> List<Step> {
  @jobs.keys().flat_map(id => {
    job = @jobs[id]
    job.steps.filter(step => (job.rank >= right and not also.has(id)) or step.depart < @horizon())
  })
}

// ## Following the node's plans

fn World.steps_by_node(edit self, id: Str) -> List<Step> {
  lines = @send("BATCH", name_of(id))
  outcome = lines.find_where(line => line.words().get(1) == id) else panic("{id} isn't listed")
  rest = lines[outcome + 1..]
  rest[..rest.find_where(line => not line.starts_with("HOP ")) else rest.size].map(line => {
    ["HOP", pass, from, to, depart, arrive] = line.words().list() else panic("it isn't a hop")
    Step { pass, from, to, depart: number(depart), arrive: number(arrive) }
  })
}

// Each job that has such a step loses it and its later ones, and all those that it hasn't begun.
fn World.displace(edit self, is_lost: fn(Step) -> Bool) {
  for id, job in copy @jobs {
    first_lost = job.steps.find_where(step => is_lost(step)) else continue
    @jobs[id].steps = job.steps[..first_lost].filter(step => step.depart < @horizon())
    @waiting.add(id)
  }
}

// Several routes may be equally good, so the model takes the one that the node chose, and judges it
// by the room that there was when the job's turn came.
fn World.plan(edit self, id: Text, max_steps: Int) {
  @unheard.retain(other => other != id)
  @unheard.push(id)

  job = Job { ..@jobs[id], was_turned_away: false }
  planned = Job { ..job, steps: @steps_by_node(id) }
  expect planned.steps.first_items(job.steps.size) == job.steps
  earliest = @earliest_arrival(job, job.rank)

  // The model can't know how long the node's other routes were, but none visits a stop twice.
  is_near_quota = @step_count() + stops.size - 1 > max_steps
  if planned.arrival() is none {
    expect earliest is none or is_near_quota
    expect planned.steps == job.steps
    @jobs[id].was_turned_away = earliest is not none
    return
  }

  expect planned.arrival() == earliest
  expect @step_count() + planned.steps.size - job.steps.size <= max_steps

  // It displaces nobody if a free route arrives as early, and only bulk if that's enough.
  var right = 0
  while @earliest_arrival(job, right) != planned.arrival() { right += 1 }

  if not is_near_quota { @check_none_could_be_spared(job, planned) }

  taken = @steps_in_the_way(0)
  for i in job.steps.size..planned.steps.size {
    step = planned.steps[i]
    expect step.depart >= @horizon()
    expect not @steps_in_the_way(right).any(other => step.collides_with(other))
    if not taken.any(other => step.collides_with(other)) { continue }

    @check_had_to_displace(planned, i, taken)
    @displace(other => step.collides_with(other))
  }

  @jobs[id] = planned
}

// Sparing any job that's displaced would have made the route later, even with the room of the
// others that are displaced, and of every job that's less important.
fn World.check_none_could_be_spared(self, job: Job, planned: Job) {
  added = planned.steps[job.steps.size..]
  displaced = @jobs.keys().filter(id => {
    @jobs[id].steps.any(step => added.any(other => step.collides_with(other)))
  })

  for id in displaced {
    others = displaced.filter(other => other != id)
    expect @earliest_arrival(job, @jobs[id].rank, also: others) != planned.arrival()
  }
}

// A step takes somebody's room only if all the free room between its two stops would delay the
// job's next step. `taken` is what was booked when the job's turn came.
fn World.check_had_to_displace(self, job: Job, i: Int, taken: [Step]) {
  step = job.steps[i]
  needed_by = job.steps.get(i + 1)?.depart else step.arrive
  for id, pass in @passes {
    if pass.from != step.from or pass.to != step.to { continue }
    for depart in max(job.time_after(job.steps[..i]), @horizon())..needed_by {
      free = @try_step(job, id, depart, taken) else continue
      expect free.arrive > needed_by
    }
  }
}

// Returns the outcomes of the waiting jobs and of any that they displace, from the highest priority
// down, and the oldest first within a priority.
fn World.replan(edit self) -> List<Text> {
  var outcomes = List<Text>()
  for rank in reverse 0..priorities.size {
    for id in @jobs.keys() {
      if @jobs[id].rank != rank or not @waiting.has(id) { continue }
      @waiting.swap_remove(id)
      @plan(id, @node.quotas.hops_to_replan)
      outcomes.push(@jobs[id].outcome(id))
    }
  }

  expect @waiting.is_empty()
  outcomes
}

// ## What each request should get

fn World.advertise(edit self, id: Text, pass: Pass) {
  reply = @send("CONTACT", id, "{pass.from} {pass.to} {pass.start} {pass.end} {pass.rate}")
  if @passes.get(id) is some(known) {
    if known.canceled_at is not none {
      expect reply == ["ERR withdrawn"]
    } else {
      expect reply == if known == pass { [] } else { ["ERR exists"] }
    }
  } else if pass.end <= @node.now {
    expect reply == ["ERR past"]
  } else if @passes.size >= @node.quotas.contacts {
    expect reply == ["ERR full"]
  } else {
    expect reply == []
    @passes[id] = pass
  }
}

fn World.cancel(edit self, id: Text) {
  (now, reply) = (@node.now, @send("CANCEL", id))
  if not @passes.has(id) {
    expect reply == ["ERR missing"]
    return
  }

  if @passes[id].canceled_at is none { @passes[id].canceled_at = now }
  @displace(step => step.pass == id and step.arrive > now)
  expect reply == @replan()
}

fn World.retime(edit self, id: Text, start: Int, end: Int) {
  reply = @send("RETIME", id, "{start} {end}")
  pass = copy @passes.get(id) else {
    expect reply == ["ERR missing"]
    return
  }

  lost = @steps_in_the_way(0).filter(s => s.pass == id and (s.depart < start or s.arrive > end))
  if pass.canceled_at is not none {
    expect reply == ["ERR withdrawn"]
  } else if (start, end) == (pass.start, pass.end) {
    expect reply == []
  } else if end <= @node.now {
    expect reply == ["ERR past"]
  } else if lost.any(step => step.depart < @horizon()) {
    expect reply == ["ERR begun"]
  } else {
    @passes[id] = Pass { ..pass, start, end }
    @displace(step => lost.has(step))
    expect reply == @replan()
  }

  @advertise(id, Pass { ..@passes[id], canceled_at: none })  // The node has to agree on its times.
}

fn Job.request(self) -> Text {
  "{@from} {@to} {@bytes} {priorities[@rank]} {@ready} {@deadline}"
}

fn World.limits_for(self, job: Job) -> Admission {
  if priorities[job.rank] == "urgent" { @node.quotas.urgent } else { @node.quotas.ordinary }
}

fn World.route(edit self, id: Text, job: Job) {
  reply = @send("ROUTE", id, job.request())
  if @jobs.get(id) is some(known) {
    expect reply == if known.request() == job.request() { known.report(id) } else { ["ERR exists"] }
    return
  }

  if @loads.has(id) {
    expect reply == ["ERR exists"]
    return
  }

  limits = @limits_for(job)
  if @jobs.size >= limits.batches {
    expect reply == ["ERR full"]
  } else if @earliest_arrival(job, job.rank) is none {
    expect reply == ["ERR undeliverable"]
  } else if reply == ["ERR full"] {
    expect @step_count() + @steps_without_quotas(id, job) > limits.hops
  } else {
    @jobs[id] = job
    @plan(id, limits.hops)
    report = @jobs[id].report(id)
    expect reply == report + @replan() and @jobs[id].arrival() is not none
    return
  }

  expect @send("BATCH", id) == ["ERR missing"]
}

// How long the job's route would be, on a copy of the node that has room for it.
fn World.steps_without_quotas(self, id: Str, job: Job) -> Int {
  var roomy = copy self
  roomy.node.quotas = Quotas {}
  roomy.send("ROUTE", id, job.request()).count(line => line.starts_with("HOP"))
}

fn Load.request(self) -> Text { "{@whole.request()} {@piece_bytes}" }

fn World.ship(edit self, id: Text, load: Load) {
  reply = @send("SHIP", id, load.request())
  if not @jobs_named(id).is_empty() {
    expect reply == if @loads.get(id) == load { @load_report(id) } else { ["ERR exists"] }
    return
  }

  if @jobs.size + load.cut().size > @limits_for(load.whole).batches {
    expect reply == ["ERR full"]
  } else if reply[0].starts_with("ERR") {
    @check_refusal(id, load, reply)
  } else {
    @plan_pieces(id, load.cut())
    @loads[id] = load
    report = @load_report(id)
    expect reply == report + @replan()
    return
  }

  expect @send("BATCH", id) == ["ERR missing"]
}

// Each is judged as a new batch, by the room that there is at its turn.
fn World.plan_pieces(edit self, id: Str, pieces: [Job]) {
  for i, job in pieces {
    piece = "{id}:{i + 1}"
    @jobs[piece] = job
    @plan(piece, @limits_for(job).hops)
    expect @jobs[piece].arrival() is not none
  }
}

// A copy of the node is asked for fewer and fewer of the pieces, to see where it put the ones that
// fitted. The next piece has to deserve the error.
fn World.check_refusal(self, id: Str, load: Load, reply: [Text]) {
  pieces = load.cut()
  var trial = copy self, fitted = pieces.size - 1
  while fitted > 0 {
    fewer = Load { ..load, whole: Job { ..load.whole, bytes: fitted * load.piece_bytes } }
    if not trial.send("SHIP", id, fewer.request())[0].starts_with("ERR") { break }
    fitted -= 1
  }

  trial.plan_pieces(id, pieces[..fitted])
  if trial.earliest_arrival(pieces[fitted], load.whole.rank) is none {
    expect reply == ["ERR undeliverable"]
  } else {
    expect reply == ["ERR full"]
    expect trial.step_count() + stops.size - 1 > @limits_for(load.whole).hops
  }
}

fn World.drop(edit self, id: Text) {
  expect @send("DROP", id) == if @jobs_named(id).is_empty() { ["ERR missing"] } else { [] }
  @forget(id)
}

fn World.forget(edit self, id: Text) {
  expect @send("BATCH", id) == ["ERR missing"]
  @jobs.retain((other, _) => name_of(other) != id)
  @unheard.retain(other => name_of(other) != id)
  @loads.swap_remove(id)
}

fn World.forget_old(edit self) {
  now = @node.now
  @node.tidy_at(now)
  for id in Set.of(@jobs.keys().map(name_of)) {
    jobs = @jobs_named(id).map(job => @jobs[job])
    if jobs.all(job => (job.arrival() else job.deadline) + day <= now) { @forget(id) }
  }

  steps = @steps_in_the_way(0)
  for id, pass in copy @passes {
    is_old = pass.end + day <= now or (pass.canceled_at is some(time) and time + day <= now)
    if is_old and not steps.any(step => step.pass == id) {
      expect @send("CANCEL", id) == ["ERR missing"]
      @passes.swap_remove(id)
    } else {
      @advertise(id, Pass { ..pass, canceled_at: none })  // The node still has to know it.
    }
  }
}

// An owner hears of each of its jobs that was planned since it last watched, and of no others.
fn World.watch(edit self, caller: Text) {
  reply = @node.send("WATCH {@cursors.get(caller) else 0}", caller)
  news = copy @unheard.filter(id => id.starts_with("{caller}/")).first_items(100)
  loads = Set.of(news.map(name_of)).keys().filter(id => @loads.has(id))
  expect reply[1..] == news.flat_map(id => @jobs[id].report(id)) + loads.map(id => @summary(id))

  @cursors[caller] = number(reply[0].trim_prefix("CURSOR "))
  @unheard.retain(id => not news.has(id))
}

// ## Random requests

// There are few enough of these that names clash, within one caller and between them.
fn any_id(edit rng: random.Rng) -> Text { "{callers[rng.below(callers.size)]}/{rng.below(40)}" }

// It's usually one of these.
fn id_among(edit rng: random.Rng, ids: [Text]) -> Text {
  if ids.is_empty() or rng.below(8) == 0 { any_id(edit rng) } else { ids[rng.below(ids.size)] }
}

fn two_stops(edit rng: random.Rng) -> (Str, Str) {
  from = rng.below(4)
  (stops[from], stops[(from + 1 + rng.below(3)) % 4])
}

fn neighbors(edit rng: random.Rng) -> (Str, Str) {
  from = rng.below(3)
  (stops[from], stops[from + 1])
}

fn World.any_pass(self, edit rng: random.Rng) -> Pass {
  (from, to) = if @shape is :chain { neighbors(edit rng) } else { two_stops(edit rng) }
  start = max(@node.now - 3, 0) + rng.below(25)
  Pass { from, to, start, end: start + 1 + rng.below(20), rate: [700, 1_000, 3_000][rng.below(3)] }
}

fn World.any_job(self, edit rng: random.Rng) -> Job {
  (from, to) = two_stops(edit rng)
  (bytes, rank) = (1 + rng.below(8), rng.below(3))
  (ready, deadline) = (max(@node.now + 14 - rng.below(30), 0), @node.now + rng.below(60))
  Job { from, to, bytes, rank, ready, deadline }
}

fn World.any_load(self, edit rng: random.Rng) -> Load {
  (whole, piece_bytes) = (@any_job(edit rng), 1 + rng.below(6))
  Load { whole: Job { ..whole, bytes: 1 + rng.below(5 * piece_bytes) }, piece_bytes }
}

// Moves each end of a window a little, in either direction or not at all.
fn World.correct(edit self, edit rng: random.Rng) {
  id = id_among(edit rng, @passes.keys())
  pass = @passes.get(id) else @any_pass(edit rng)
  start = max(pass.start + rng.below(7) - 3, 0)
  @retime(id, start, max(pass.end + rng.below(11) - 6, start + 1))
}

// Sends a request again, as a caller would that didn't get the reply.
fn World.repeat(edit self, edit rng: random.Rng) {
  pass_id = id_among(edit rng, @passes.keys())
  if @passes.get(pass_id) is some(pass) { @advertise(pass_id, Pass { ..pass, canceled_at: none }) }

  job_id = id_among(edit rng, @jobs.keys())
  if @jobs.get(job_id) is some(job) { @route(name_of(job_id), Job { ..job, steps: [] }) }

  load_id = id_among(edit rng, @loads.keys())
  if @loads.get(load_id) is some(load) { @ship(load_id, load) }
}

fn World.act(edit self, edit rng: random.Rng) {
  match rng.below(36) {
    0..=3 => @advertise(any_id(edit rng), @any_pass(edit rng))
    4..=7 => @cancel(id_among(edit rng, @passes.keys()))
    8..=9 => @node.now += rng.below(6)
    10 => @drop(name_of(id_among(edit rng, @jobs.keys())))
    11 => @repeat(edit rng)
    12..=13 => @watch(callers[rng.below(callers.size)])
    14 => @forget_old()
    15..=18 => @ship(any_id(edit rng), @any_load(edit rng))
    19..=24 => @correct(edit rng)
    else => @route(any_id(edit rng), @any_job(edit rng))
  }
}

fn World.act_many_times(edit self, edit rng: random.Rng, count: Int) {
  for _ in 0..(if @shape is :dense { 35 } else { 12 }) {
    @advertise(any_id(edit rng), @any_pass(edit rng))
  }

  for _ in 0..count {
    @act(edit rng)
    @check()
  }
}

fn small_quotas(edit rng: random.Rng) -> Quotas {
  ordinary = Admission { batches: 5 + rng.below(15), hops: 5 + rng.below(15) }
  urgent = Admission {
    batches: ordinary.batches + rng.below(4),
    hops: ordinary.hops + rng.below(4),
  }

  Quotas {
    contacts: 20 + rng.below(30),
    ordinary,
    urgent,
    hops_to_replan: urgent.hops + rng.below(3),
  }
}

test "every reply agrees with a model of the spec" (seed: u64, shape: Shape, is_cramped: Bool) {
  set_time_limit(120s)
  var rng = random.new(seed), world = World { shape }
  if is_cramped { world.node.quotas = small_quotas(edit rng) }
  world.act_many_times(edit rng, 132)

  // A day after some moment in all that, part of it is due to be forgotten.
  world.node.now = day + rng.below(50)
  world.forget_old()
  world.act_many_times(edit rng, 36)
  for caller in callers { world.watch(caller) }
}

// Each round stands for a restart with another notice, which may be shorter than the last.
test "every reply agrees with the model, whatever the notice" (
  seed: u64,
  shape: Shape,
  is_cramped: Bool,
) {
  set_time_limit(120s)
  var rng = random.new(seed), world = World { shape }
  if is_cramped { world.node.quotas = small_quotas(edit rng) }
  for _ in 0..3 {
    world.node.notice = rng.below(15)
    world.act_many_times(edit rng, 48)
  }

  world.node.now = day + rng.below(50)
  world.forget_old()
  world.check()
}

// Every way from "a" to "d" ends with a window that opens late and is soon crowded. So a route has
// to displace somebody there, and has time to choose whom it displaces on the way.
test "a route with time to spare displaces only whom it must" (seed: u64) {
  set_time_limit(120s)
  var rng = random.new(seed), world = World { shape: :dense }
  world.advertise("bo/last", Pass { from: "c", to: "d", start: 25, end: 60, rate: 1_000 })
  for i in 0..6 {
    (from, to) = [("a", "b"), ("b", "c"), ("a", "c")][rng.below(3)]
    start = rng.below(15)
    world.advertise("bo/{i}", Pass { from, to, start, end: start + 4 + rng.below(15), rate: 1_000 })
  }

  for i in 0..20 {
    first = rng.below(3)
    (from, to) = (stops[first], stops[first + 1 + rng.below(3 - first)])
    (bytes, rank) = (1 + rng.below(5), rng.below(2))
    world.route("ann/{i}", Job { from, to, bytes, rank, ready: 0, deadline: 15 + rng.below(45) })
  }

  for i in 0..3 {
    bytes = 1 + rng.below(8)
    world.route("ann2/{i}", Job { from: "a", to: "d", bytes, rank: 2, ready: 0, deadline: 60 })
    world.cancel("bo/{rng.below(6)}")
    world.check()
  }
}
