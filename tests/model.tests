// Runs a store beside a plain model, through failing calls, crashes and power cuts, with a clock
// that goes both ways.

import random
import ../device { Device }
import ../outcomes { Answer, Settings, Store, Ticket }
import ../simulated_disk { SimulatedDisk }

const settings = Settings { retention: 100s, slice: 20s, reply_room: 600 }

// Steps name only eight keys, so that they often meet. A crowd uses the rest.
const key_count = 8 + 150

type Key = Int where 0 <= it < key_count
type BusyKey = Int where 0 <= it < 8
type Body = tea | coffee
type Calls = Int where 0 <= it < 8

type Step =
  | send(BusyKey, Body)
  | finish(BusyKey, u8)
  | abandon(BusyKey)
  | wait(u8)
  | set_clock_back(u8)
  // The clock is ahead by that many times ten seconds, for just one request.
  | serve_ahead(BusyKey, u8)
  | expire
  | fail_after(Calls)
  | fail_opening_after(Calls)
  | crash
  | lose_power(u8)

// A reply waits its turn to be forgotten, behind the first `place` of the world's stamps.
type Reply { bytes: List<u8>, time: Moment, place: Size }

type State = absent | running(Body) | interrupted(Body) | replied(Body, Reply)

// A call that failed may or may not have happened, so the model keeps each state that a key could
// be in. An answer has to fit one of them, and rules out the rest.
type World {
  disk: SimulatedDisk,
  store: Store,
  is_roomy: Bool,
  now: Moment = Moment.epoch(),
  latest_call: Moment? = none,
  has_gone_back_a_period: Bool = false,
  // The time of each reply that may have been recorded.
  stamps: List<Moment> = [],
  states: List<List<State>>,
  tickets: Map<Int, Ticket> = Map(),
  replies_made: Int = 0,
  // How many calls of the disk will succeed in each of the next attempts to open the store.
  opening_faults: List<Size> = [],
}

fn World.new(disk_size: Size, is_roomy: Bool, keys: Size) -> World {
  var disk = SimulatedDisk.new(disk_size)
  store = with Device = edit disk { Store.create(settings) }
  World { disk, store, is_roomy, states: List.filled(keys, [State.absent]) }
}

fn key_bytes(key: Key) -> Text {
  if key < 8 { "k".repeat(key * 30) } else { "{key}" }
}

fn key_of(ticket: Ticket) -> Int { ticket.key.to_int() else (ticket.key.size / 30) }

// On a disk with room, a reply is gone a slice after its period, unless it's waiting for another.
// It never waits for one that's stamped later than now.
fn World.has_to_forget(self, reply: Reply) -> Bool {
  @is_roomy
    and @now > reply.time + 120s
    and not @stamps[..reply.place].any(stamp => stamp <= @now <= stamp + 120s)
}

fn World.fits(self, state: State, body: Body, answer: Answer) -> Bool {
  match state {
    :absent => answer is :new(_)
    :running(first) => if first == body { answer is :in_progress } else { answer is :conflict }
    :interrupted(first) => if first == body { answer is :unresolved } else { answer is :conflict }
    :replied(first, reply) => {
      if @has_to_forget(reply) { return false }
      if first == body {
        answer is :finished(given) and given == reply.bytes
      } else {
        answer is :conflict
      }
    }
  }
}

fn World.could_be_new(self, key: Key) -> Bool { @states[key].has(:absent) }

// A reply may be forgotten once a call has shown the store a time past its period.
fn World.allow_expiry(edit self) {
  now = @now
  latest = max(@latest_call else now, now)
  @latest_call = latest
  if latest - now > 100s { @has_gone_back_a_period = true }
  for edit states in @states {
    if states.any(state => state is :replied(_, reply) and now > reply.time + 100s) {
      states.push_unique(:absent)
    }

    // One that's ahead may go to the back, to let others pass.
    for edit state in states {
      if @has_gone_back_a_period and edit state is :replied(_, reply) and reply.time > now {
        reply.place = @stamps.size
      }
    }
  }
}

fn World.send(edit self, key: Key, body: Body) {
  @allow_expiry()
  answer = with Device = edit @disk { @store.begin(key_bytes(key), body.name, @now) } catch e {
    if e is :full {
      expect not @is_roomy and @could_be_new(key)
    } else {
      expect e is :disk_failed(_)
      if @could_be_new(key) { @states[key].push(:interrupted(body)) }
      @recover(key % 2 == 0, @replies_made)
    }

    return
  }

  @states[key] = @states[key].filter(state => @fits(state, body, answer))
  expect not @states[key].is_empty()
  if answer is :new(ticket) {
    @states[key] = [:running(body)]
    @tickets[key] = ticket
  }
}

fn World.finish(edit self, key: Key, size: u8) {
  ticket = copy @tickets.get(key) else return
  @replies_made += 1
  @allow_expiry()
  @stamps.push(@now)
  reply = Reply {
    bytes: random.new(@replies_made).bytes(settings.reply_room * size / 255),
    time: @now,
    place: @stamps.size,
  }

  replied = @states[key].filter_map(state => match state {
    :running(body) | :interrupted(body) => some(State.replied(body, reply))
    else => none
  })

  with Device = edit @disk { @store.finish(ticket, reply.bytes, @now) } catch e {
    expect e is :disk_failed(_)
    @states[key].extend(replied)
    @recover(size % 2 == 0, size)
    return
  }

  expect not replied.is_empty()
  @states[key] = replied
  @tickets.swap_remove(key)
}

fn World.expire(edit self) {
  @allow_expiry()
  with Device = edit @disk { @store.expire(@now) } catch :disk_failed(_) {
    @recover(true, @replies_made)
  }
}

fn World.interrupt(edit self, key: Key) {
  for edit state in @states[key] {
    if state is :running(body) { state = :interrupted(body) }
  }
}

fn World.reopen(edit self, loses_power: Bool, seed: Int) {
  if loses_power { @disk.lose_power(seed) } else { @disk.restart() }
  while @opening_faults.pop() is some(calls) {
    @disk.fail_after(calls)
    @store = with Device = edit @disk { Store.open() } catch :disk_failed(_) {
      if seed % 3 == 0 { @disk.restart() } else { @disk.lose_power(seed) }
      continue
    }

    return
  }

  @store = with Device = edit @disk { Store.open() }
}

fn World.recover(edit self, loses_power: Bool, seed: Int) {
  @reopen(loses_power, seed)
  @tickets = Map.of(@store.unresolved(), ticket => (key_of(ticket), ticket))
  for key in 0..@states.size {
    @interrupt(key)
    @states[key].retain(state => (state is :interrupted(_)) == @tickets.has(key))
    expect not @states[key].is_empty()
  }
}

fn World.take_step(edit self, step: Step) {
  match step {
    :send(key, body) => @send(key, body)
    :finish(key, size) => @finish(key, size)
    :abandon(key) => if @tickets.get(key) is some(ticket) {
      @store.abandon(ticket)
      @interrupt(key)
    }
    :wait(seconds) => @now += Int(seconds) * 1s
    :set_clock_back(seconds) => @now -= Int(seconds) * 1s
    :serve_ahead(key, tens) => {
      @now += Int(tens) * 10s
      @send(key, :tea)
      @finish(key, tens)
      @now -= Int(tens) * 10s
    }
    :expire => @expire()
    :fail_after(calls) => @disk.fail_after(calls)
    :fail_opening_after(calls) => @opening_faults.push(calls)
    :crash => @recover(false, 0)
    :lose_power(seed) => @recover(true, seed)
  }
}

// The small disk is often full. The larger one never is, but a long run still laps it.
fn run(steps: [Step], is_roomy: Bool) -> Int {
  var world = World.new(if is_roomy { 30_000 } else { 6000 }, is_roomy, keys: 8)
  for step in steps { world.take_step(step) }
  world.recover(true, 0)
  for key in 0..8 { world.send(key, :tea) }
  replies_made = world.replies_made

  // Whatever has happened, each accepted request still has room for the longest reply.
  for key in 0..8 { world.finish(key, 255) }
  replies_made
}

test "a store agrees with the model" (steps: List<Step>, is_roomy: Bool) {
  _ = run(steps, is_roomy)
}

fn random_step(edit rng: random.Rng) -> Step {
  match rng.below(21) {
    0..=6 => :send(rng.below(8), Body.all[rng.below(2)])
    7..=11 => :finish(rng.below(8), u8(rng.below(256)))
    12..=14 => :wait(u8(rng.below(4) * 10))
    15 => :abandon(rng.below(8))
    16 => :expire
    17 => :fail_after(rng.below(8))
    18 => :fail_opening_after(rng.below(8))
    19 => :crash
    else => :lose_power(u8(rng.below(256)))
  }
}

test "a store agrees with the model over a long run" (seed: Int, is_roomy: Bool) {
  set_time_limit(120s)
  var rng = random.new(seed)
  steps = List.filled_by(3000, _ => random_step(edit rng))

  // A store that stayed full would fit the model too.
  expect run(steps, is_roomy) >= 50
}

test "a store agrees with the model while its clock jumps both ways" (seed: Int, is_roomy: Bool) {
  set_time_limit(120s)
  var rng = random.new(seed), steps = List<Step>()
  for _ in 0..40 {
    for _ in 0..15 { steps.push(random_step(edit rng)) }
    steps.push(:set_clock_back(u8(rng.below(30))))
    for _ in 0..8 { steps.push(:send(rng.below(8), :tea)) }

    // The small disk is now full. A call fails while the clock is ahead, and then it comes back.
    jump = u8(rng.below(256))
    steps.extend([:wait(jump), :fail_after(rng.below(8)), :expire, :set_clock_back(jump)])
    for _ in 0..8 { steps.push(:finish(rng.below(8), 255)) }
    steps.push(:wait(60))
  }

  expect run(steps, is_roomy) >= 30
}

test "a store agrees with the model when some replies are stamped far ahead" (
  seed: Int,
  is_roomy: Bool,
) {
  set_time_limit(120s)
  var rng = random.new(seed), steps = List<Step>()
  for _ in 0..12 {
    for _ in 0..=rng.below(3) { steps.push(:serve_ahead(rng.below(8), u8(rng.below(100)))) }
    for _ in 0..150 { steps.push(random_step(edit rng)) }
  }

  expect run(steps, is_roomy) >= 30
}

// Sends each of the crowd's requests and finishes nearly all, and returns how many it finished.
fn World.serve_crowd(edit self, edit rng: random.Rng) -> Int {
  before = @replies_made
  for key in 8..key_count {
    @send(key, Body.all[rng.below(2)])
    if rng.below(10) > 0 { @finish(key, u8(rng.below(10))) }
    if rng.below(100) == 0 { @disk.fail_after(rng.below(8)) }
  }

  @replies_made - before
}

test "a store agrees with the model when its indexes have several pages" (seed: Int) {
  set_time_limit(120s)
  var rng = random.new(seed), world = World.new(150_000, is_roomy: true, key_count)
  var large_generations = 0
  for round in 0..18 {
    // Only new keys add replies, so every third crowd waits until all have expired.
    if round % 3 == 0 { world.take_step(:wait(121)) }

    // A page holds 42 entries.
    if world.serve_crowd(edit rng) > 2 * 42 { large_generations += 1 }
    for step in [Step.wait(40), :fail_opening_after(rng.below(8)), :fail_after(rng.below(8))] {
      world.take_step(step)
    }

    for _ in 0..5 { world.take_step(random_step(edit rng)) }
  }

  expect large_generations >= 6
}
