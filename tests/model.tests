// Runs a store beside a plain model, through failing calls, crashes and power cuts, with a clock
// that goes both ways.

import random
import ../device { Device }
import ../outcomes { Answer, Settings, Store, Ticket }
import ../simulated_disk { SimulatedDisk }

const settings = Settings { retention: 100s, slice: 20s, reply_room: 600 }

// Steps name only eight keys, so that they often meet. A crowd uses the rest.
const key_count = 8 + 150

type Key = Int where 0 <= it < key_count
type BusyKey = Int where 0 <= it < 8
type Body = tea | coffee
type Calls = Int where 0 <= it < 8

type Step =
  | send(BusyKey, Body)
  | finish(BusyKey, u8)
  | abandon(BusyKey)
  | note(BusyKey, u8)
  | release(BusyKey)
  // Gives up on work that began more than that many seconds ago.
  | give_up(u8)
  | wait(u8)
  | set_clock_back(u8)
  // The clock is ahead by that many times ten seconds, for just one request.
  | serve_ahead(BusyKey, u8)
  | release_ahead(BusyKey, u8)
  | note_ahead(BusyKey, u8)
  | set_reply_room(u8)
  | expire
  | fail_after(Calls)
  | fail_opening_after(Calls)
  | crash
  | lose_power(u8)

// It's a release if it has no reply. It waits its turn to be forgotten, behind the first `place` of
// the world's stamps. `stamp` is its own.
type Outcome { reply: List<u8>?, time: Moment, place: Size, stamp: Size }

type Attempt { body: Body, began: Moment, number: Int, room: Size, note: List<u8>? = none }

type State = absent | running(Attempt) | interrupted(Attempt) | ended(Body, Outcome)

// Only a reply, or a release that hasn't been taken up, holds others up. `lag` is how far its time
// was out of order, among the calls that were no more than a period later.
type Stamp { time: Moment, lag: Duration, holds_up: Bool }

// A call that failed may or may not have happened, so the model keeps each state that a key could
// be in. An answer has to fit one of them, and rules out the rest.
type World {
  disk: SimulatedDisk,
  store: Store,
  is_roomy: Bool,
  now: Moment = Moment.epoch(),
  reply_room: Size = settings.reply_room,
  call_times: List<Moment> = [],
  has_gone_back_a_period: Bool = false,
  // The time of each outcome, note and fresh attempt that may have been recorded.
  stamps: List<Stamp> = [],
  states: List<List<State>>,
  tickets: Map<Int, Ticket> = Map(),
  replies_made: Int = 0,
  attempts_made: Int = 0,
  releases_taken_up: Int = 0,
  spent_tickets: Map<Int, Ticket> = Map(),
  // How many calls of the disk will succeed in each of the next attempts to open the store.
  opening_faults: List<Size> = [],
}

fn World.new(disk_size: Size, is_roomy: Bool, keys: Size) -> World {
  var disk = SimulatedDisk.new(disk_size)
  store = with Device = edit disk { Store.create(settings) }
  World { disk, store, is_roomy, states: List.filled(keys, [State.absent]) }
}

fn key_bytes(key: Key) -> Text {
  if key < 8 { "k".repeat(key * 30) } else { "{key}" }
}

fn key_of(ticket: Ticket) -> Int { ticket.key.to_int() else (ticket.key.size / 30) }

// On a disk with room, an outcome is gone a slice after its period, unless it's waiting for
// another. It never waits for one that's stamped later than now. Any other stamp can only start its
// slice. Either may last longer by its lag.
fn World.has_to_forget(self, outcome: Outcome) -> Bool {
  @is_roomy and @now > outcome.time + 120s and not @stamps[..outcome.place].any(stamp => {
    stamp.time <= @now <= stamp.time + stamp.lag + 120s
      and (stamp.holds_up or stamp.time < outcome.time + 20s)
  })
}

fn World.add_stamp(edit self, holds_up: Bool) {
  latest = @call_times.filter(time => time <= @now + 100s).max() else panic("this call is listed")
  @stamps.push(Stamp { time: @now, lag: latest - @now, holds_up })
}

fn World.fits(self, state: State, body: Body, answer: Answer) -> Bool {
  match state {
    :absent => answer is :new(_)
    :running(first) => if first.body == body { answer is :in_progress } else { answer is :conflict }
    :interrupted(first) => if first.body == body {
      answer is :unresolved
    } else {
      answer is :conflict
    }
    :ended(first, outcome) => {
      if @has_to_forget(outcome) { return false }
      if first != body { return answer is :conflict }
      match outcome.reply {
        some(reply) => answer is :finished(given) and given == reply
        none => answer is :again(_)
      }
    }
  }
}

fn World.could_be_offered(self, key: Key, body: Body) -> Bool {
  @states[key].any(state => {
    state is :absent
      or (state is :ended(first, outcome) and first == body and outcome.reply is none)
  })
}

// An outcome may be forgotten once a call has shown the store a time past its period.
fn World.allow_expiry(edit self) {
  now = @now
  @call_times.push_unique(now)
  if @call_times.any(time => time - now > 100s) { @has_gone_back_a_period = true }
  for edit states in @states {
    if states.any(state => state is :ended(_, outcome) and now > outcome.time + 100s) {
      states.push_unique(:absent)
    }

    // One that's ahead may go to the back, to let others pass.
    for edit state in states {
      if @has_gone_back_a_period and edit state is :ended(_, outcome) and outcome.time > now {
        outcome.place = @stamps.size
      }
    }
  }
}

fn World.send(edit self, key: Key, body: Body) {
  @allow_expiry()
  @attempts_made += 1
  attempt = Attempt { body, began: @now, number: @attempts_made, room: @reply_room }
  answer = with Device = edit @disk { @store.begin(key_bytes(key), body.name, @now) } catch e {
    if e is :full {
      expect not @is_roomy and @could_be_offered(key, body)
    } else {
      expect e is :disk_failed(_)
      if @states[key].any(state => state is :ended(_, outcome) and outcome.reply is none) {
        @add_stamp(holds_up: false)
      }

      if @could_be_offered(key, body) { @states[key].push(:interrupted(attempt)) }
      @recover(key % 2 == 0, @replies_made)
    }

    return
  }

  @states[key] = @states[key].filter(state => @fits(state, body, answer))
  expect not @states[key].is_empty()
  if answer is :again(_) {
    @releases_taken_up += 1
    @add_stamp(holds_up: false)
    for state in @states[key] {
      if state is :ended(_, release) { @stamps[release.stamp].holds_up = false }
    }
  }

  if answer is :new(ticket) | :again(ticket) {
    @states[key] = [:running(attempt)]
    @tickets[key] = ticket
    if @spent_tickets.get(key) is some(spent) { expect @store.abandon(spent) fails :stale_ticket }
  }
}

fn World.finish(edit self, key: Key, size: u8) {
  if not @tickets.has(key) { return }
  @replies_made += 1
  @end(key, random.new(@replies_made).bytes(@room_for(key) * size / 255), size)
}

// A request has the room that it was accepted with, or the present one if that's more.
fn World.room_for(self, key: Key) -> Size {
  [:running(attempt) | :interrupted(attempt)] = @states[key] else panic("it has a ticket")
  max(attempt.room, @reply_room)
}

fn World.set_reply_room(edit self, seed: u8) {
  size = (if @is_roomy { settings.reply_room } else { 1500 }) * Int(seed) / 255
  with Device = edit @disk { @store.set_reply_room(size) } catch e {
    if e is :full {
      expect not @is_roomy and size > @reply_room and not @tickets.is_empty()
      @check_settings()
    } else {
      expect e is :disk_failed(_)
      @reopen(seed % 2 == 0, seed)
      if @store.settings().reply_room == size { @reply_room = size }
      @recover(true, seed)
    }

    return
  }

  @reply_room = size
  @check_settings()
  @check_list()
}

fn World.check_settings(self) {
  expect @store.settings() == Settings { ..settings, reply_room: @reply_room }
}

// Finishes a request, or releases it if there's no reply.
fn World.end(edit self, key: Key, reply: List<u8>?, seed: Int) {
  ticket = copy @tickets.get(key) else return
  @allow_expiry()
  outcome = Outcome { reply, time: @now, place: @stamps.size + 1, stamp: @stamps.size }
  @add_stamp(holds_up: true)
  ended = @states[key].filter_map(state => match state {
    :running(attempt) | :interrupted(attempt) => some(State.ended(attempt.body, outcome))
    else => none
  })

  with Device = edit @disk {
    match reply {
      some(bytes) => @store.finish(ticket, bytes, @now)
      none => @store.release(ticket, @now)
    }
  } catch e {
    expect e is :disk_failed(_)
    @states[key].extend(ended)
    @recover(seed % 2 == 0, seed)
    return
  }

  expect not ended.is_empty()
  @states[key] = ended
  @tickets.swap_remove(key)
  @spent_tickets[key] = ticket
}

// A request that has a ticket is in just one state.
fn World.note(edit self, key: Key, seed: u8) {
  ticket = copy @tickets.get(key) else return
  note = random.new(@stamps.size).bytes([0, 256, 257, Int(seed)][min(seed % 8, 3)])
  @allow_expiry()
  @add_stamp(holds_up: false)
  noted = if @states[key] is [:running(attempt)] and note.size <= 256 {
    some(State.running(Attempt { ..attempt, note }))
  } else {
    none
  }

  with Device = edit @disk { @store.note(ticket, note, @now) } catch e {
    match e {
      :unresolved => expect @states[key] is [:interrupted(_)]
      :note_too_long => expect @states[key] is [:running(_)] and note.size > 256
      :full => expect noted is not none and not @is_roomy
      else => {
        expect e is :disk_failed(_)
        if noted is some(state) { @states[key].push_unique(state) }
        @recover(seed % 2 == 0, seed)
      }
    }

    return
  }

  @states[key] = [noted else panic("the note should have been refused")]
}

fn World.give_up(edit self, moment: Moment) {
  var count = 0
  for key in 0..@states.size {
    if @states[key] is [:running(attempt)] and attempt.began < moment {
      @interrupt(key)
      count += 1
    }
  }

  expect @store.give_up(moment) == count
  @check_list()
}

// The list has the interrupted attempts in the order that they began, each with its time and note.
fn World.check_list(edit self) {
  listed = Map.of(@store.unresolved(), ticket => (key_of(ticket), ticket))
  for key, edit states in @states {
    states.retain(state => match listed.get(key) {
      some(ticket) => state is :interrupted(attempt)
        and attempt.began == ticket.began
        and attempt.note == ticket.note
      none => state is not :interrupted(_)
    })

    expect not states.is_empty()
  }

  numbers = listed.keys().map(key => {
    [:interrupted(attempt)] = @states[key] else panic("a listed request is in just one state")
    attempt.number
  })

  expect numbers.is_sorted()
}

fn World.expire(edit self) {
  @allow_expiry()
  with Device = edit @disk { @store.expire(@now) } catch :disk_failed(_) {
    @recover(true, @replies_made)
  }
}

fn World.interrupt(edit self, key: Key) {
  for edit state in @states[key] {
    if state is :running(attempt) { state = :interrupted(attempt) }
  }
}

fn World.reopen(edit self, loses_power: Bool, seed: Int) {
  if loses_power { @disk.lose_power(seed) } else { @disk.restart() }
  while @opening_faults.pop() is some(calls) {
    @disk.fail_after(calls)
    @store = with Device = edit @disk { Store.open() } catch :disk_failed(_) {
      if seed % 3 == 0 { @disk.restart() } else { @disk.lose_power(seed) }
      continue
    }

    return
  }

  @store = with Device = edit @disk { Store.open() }
}

fn World.recover(edit self, loses_power: Bool, seed: Int) {
  @reopen(loses_power, seed)
  @tickets = Map.of(@store.unresolved(), ticket => (key_of(ticket), ticket))
  for key in 0..@states.size { @interrupt(key) }
  @check_settings()
  @check_list()
}

fn World.take_step(edit self, step: Step) {
  match step {
    :send(key, body) => @send(key, body)
    :finish(key, size) => @finish(key, size)
    :abandon(key) => if @tickets.get(key) is some(ticket) {
      @store.abandon(ticket)
      @interrupt(key)
    }
    :note(key, seed) => @note(key, seed)
    :release(key) => @end(key, none, @attempts_made)
    :give_up(seconds) => @give_up(@now - Int(seconds) * 1s)
    :wait(seconds) => @now += Int(seconds) * 1s
    :set_clock_back(seconds) => @now -= Int(seconds) * 1s
    :serve_ahead(key, tens) => {
      @now += Int(tens) * 10s
      @send(key, :tea)
      @finish(key, tens)
      @now -= Int(tens) * 10s
    }
    :release_ahead(key, tens) => {
      @now += Int(tens) * 10s
      @end(key, none, tens)
      @now -= Int(tens) * 10s
    }
    :note_ahead(key, tens) => {
      @now += Int(tens) * 10s
      @note(key, tens)
      @now -= Int(tens) * 10s
    }
    :set_reply_room(seed) => @set_reply_room(seed)
    :expire => @expire()
    :fail_after(calls) => @disk.fail_after(calls)
    :fail_opening_after(calls) => @opening_faults.push(calls)
    :crash => @recover(false, 0)
    :lose_power(seed) => @recover(true, seed)
  }
}

type Progress { replies: Int, releases_taken_up: Int }

// The small disk is often full. The larger one never is, but a long run still laps it.
fn run(steps: [Step], is_roomy: Bool, small_size: Size = 6000) -> Progress {
  var world = World.new(if is_roomy { 30_000 } else { small_size }, is_roomy, keys: 8)
  for step in steps { world.take_step(step) }
  world.recover(true, 0)
  for key in 0..8 { world.send(key, :tea) }
  progress = Progress { replies: world.replies_made, releases_taken_up: world.releases_taken_up }

  // Whatever has happened, each accepted request still has room for the longest reply.
  for key in 0..8 { world.finish(key, 255) }
  progress
}

test "a store agrees with the model" (steps: List<Step>, is_roomy: Bool) {
  _ = run(steps, is_roomy)
}

fn random_step(edit rng: random.Rng) -> Step {
  match rng.below(21) {
    0..=6 => :send(rng.below(8), Body.all[rng.below(2)])
    7..=11 => :finish(rng.below(8), u8(rng.below(256)))
    12..=14 => :wait(u8(rng.below(4) * 10))
    15 => :abandon(rng.below(8))
    16 => :expire
    17 => :fail_after(rng.below(8))
    18 => :fail_opening_after(rng.below(8))
    19 => :crash
    else => :lose_power(u8(rng.below(256)))
  }
}

test "a store agrees with the model over a long run" (seed: Int, is_roomy: Bool) {
  set_time_limit(120s)
  var rng = random.new(seed)
  steps = List.filled_by(3000, _ => random_step(edit rng))

  // A store that stayed full would fit the model too.
  expect run(steps, is_roomy).replies >= 50
}

test "a store agrees with the model while its clock jumps both ways" (seed: Int, is_roomy: Bool) {
  set_time_limit(120s)
  var rng = random.new(seed), steps = List<Step>()
  for _ in 0..40 {
    for _ in 0..15 { steps.push(random_step(edit rng)) }
    steps.push(:set_clock_back(u8(rng.below(30))))
    for _ in 0..8 { steps.push(:send(rng.below(8), :tea)) }

    // The small disk is now full. A call fails while the clock is ahead, and then it comes back.
    jump = u8(rng.below(256))
    steps.extend([:wait(jump), :fail_after(rng.below(8)), :expire, :set_clock_back(jump)])
    for _ in 0..8 { steps.push(:finish(rng.below(8), 255)) }
    steps.push(:wait(60))
  }

  expect run(steps, is_roomy).replies >= 30
}

test "a store agrees with the model when some replies are stamped far ahead" (
  seed: Int,
  is_roomy: Bool,
) {
  set_time_limit(120s)
  var rng = random.new(seed), steps = List<Step>()
  for _ in 0..12 {
    for _ in 0..=rng.below(3) { steps.push(:serve_ahead(rng.below(8), u8(rng.below(100)))) }
    for _ in 0..150 { steps.push(random_step(edit rng)) }
  }

  expect run(steps, is_roomy).replies >= 30
}

fn settling_step(edit rng: random.Rng, clock_jumps: Bool) -> Step {
  key = rng.below(8)
  match rng.below(if clock_jumps { 50 } else { 46 }) {
    0..=9 => :send(key, :tea)
    10..=15 => :note(key, u8(rng.below(256)))
    16..=20 => :release(key)
    21 => :give_up(u8(rng.below(3) * 10))
    22..=45 => random_step(edit rng)
    46 => :release_ahead(key, u8(rng.below(1 << rng.below(8))))
    47 => :note_ahead(key, u8(rng.below(1 << rng.below(8))))
    48 => :serve_ahead(key, u8(rng.below(1 << rng.below(6))))
    else => :set_clock_back(u8(rng.below(30)))
  }
}

test "a store agrees with the model while work is noted, given up on and released" (
  seed: Int,
  is_roomy: Bool,
  clock_jumps: Bool,
) {
  set_time_limit(120s)
  var rng = random.new(seed)
  steps = List.filled_by(2000, _ => settling_step(edit rng, clock_jumps))

  // The usual small disk has hardly any room to take up a release, and this one may have none.
  progress = run(steps, is_roomy, small_size: 9000)
  expect progress.replies >= 5 and (progress.releases_taken_up >= 5 or not is_roomy)
}

test "a store agrees with the model while its reply room changes" (
  seed: Int,
  is_roomy: Bool,
  clock_jumps: Bool,
) {
  set_time_limit(120s)
  var rng = random.new(seed), steps = List<Step>()
  for _ in 0..100 {
    for _ in 0..10 { steps.push(settling_step(edit rng, clock_jumps)) }
    if rng.below(5) == 0 { steps.push(:fail_after(rng.below(3))) }
    steps.push(:set_reply_room(u8(rng.below(256))))
    steps.push(:finish(rng.below(8), 255))
  }

  expect run(steps, is_roomy, small_size: 9000).replies >= 5
}

// Sends each of the crowd's requests and finishes nearly all, and returns how many it finished.
fn World.serve_crowd(edit self, edit rng: random.Rng) -> Int {
  before = @replies_made
  for key in 8..key_count {
    @send(key, Body.all[rng.below(2)])
    if rng.below(10) > 0 { @finish(key, u8(rng.below(10))) }
    if rng.below(100) == 0 { @disk.fail_after(rng.below(8)) }
  }

  @replies_made - before
}

test "a store agrees with the model when its indexes have several pages" (seed: Int) {
  set_time_limit(120s)
  var rng = random.new(seed), world = World.new(150_000, is_roomy: true, key_count)
  var large_generations = 0
  for round in 0..18 {
    // Only new keys add replies, so every third crowd waits until all have expired.
    if round % 3 == 0 { world.take_step(:wait(121)) }

    // A page holds 42 entries.
    if world.serve_crowd(edit rng) > 2 * 42 { large_generations += 1 }
    for step in [Step.wait(40), :fail_opening_after(rng.below(8)), :fail_after(rng.below(8))] {
      world.take_step(step)
    }

    for _ in 0..5 { world.take_step(random_step(edit rng)) }
  }

  expect large_generations >= 6
}
