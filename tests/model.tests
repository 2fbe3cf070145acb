// Runs a store beside a plain model, through failing calls, crashes and power cuts.

import random
import ../device { Device }
import ../outcomes { Answer, Settings, Store, Ticket }
import ../simulated_disk { SimulatedDisk }

const settings = Settings { retention: 100s, slice: 20s, reply_room: 600 }

type Key = Int where 0 <= it < 8
type Body = tea | coffee
type Calls = Int where 0 <= it < 8

type Step =
  | send(Key, Body)
  | finish(Key, u8)
  | abandon(Key)
  | wait(u8)
  | expire
  | fail_after(Calls)
  | crash
  | lose_power(u8)

type State = absent | running(Body) | interrupted(Body) | replied(Body, List<u8>, Moment)

// A call that failed may or may not have happened, so the model keeps each state that a key could
// be in. An answer has to fit one of them, and rules out the rest.
type World {
  disk: SimulatedDisk,
  store: Store,
  is_roomy: Bool,
  now: Moment = Moment.epoch(),
  states: List<List<State>> = List.filled(8, [State.absent]),
  tickets: Map<Int, Ticket> = Map(),
  replies_made: Int = 0,
}

fn key_bytes(key: Key) -> Text { "k".repeat(key * 30) }

fn fits(state: State, body: Body, answer: Answer, now: Moment, is_roomy: Bool) -> Bool {
  match state {
    :absent => answer is :new(_)
    :running(first) => if first == body { answer is :in_progress } else { answer is :conflict }
    :interrupted(first) => if first == body { answer is :unresolved } else { answer is :conflict }
    :replied(first, reply, time) => {
      if answer is :new(_) { return now > time + 100s }
      if is_roomy and now > time + 120s { return false }
      if first == body {
        answer is :finished(given) and given == reply
      } else {
        answer is :conflict
      }
    }
  }
}

fn World.could_be_new(self, key: Key) -> Bool {
  @states[key].any(
    state => state is :absent or (state is :replied(_, _, time) and @now > time + 100s)
  )
}

fn World.send(edit self, key: Key, body: Body) {
  answer = with Device = edit @disk { @store.begin(key_bytes(key), body.name, @now) } catch e {
    if e is :full {
      expect not @is_roomy and @could_be_new(key)
    } else {
      expect e is :disk_failed(_)
      if @could_be_new(key) { @states[key].push(:interrupted(body)) }
      @recover(key % 2 == 0, @replies_made)
    }

    return
  }

  @states[key] = @states[key].filter(state => fits(state, body, answer, @now, @is_roomy))
  expect not @states[key].is_empty()
  if answer is :new(ticket) {
    @states[key] = [:running(body)]
    @tickets[key] = ticket
  }
}

fn World.finish(edit self, key: Key, size: u8) {
  ticket = copy @tickets.get(key) else return
  @replies_made += 1
  reply = random.new(@replies_made).bytes(2 * Int(size))
  replied = @states[key].filter_map(state => match state {
    :running(body) | :interrupted(body) => some(State.replied(body, reply, @now))
    else => none
  })

  with Device = edit @disk { @store.finish(ticket, reply, @now) } catch e {
    expect e is :disk_failed(_)
    @states[key].extend(replied)
    @recover(size % 2 == 0, size)
    return
  }

  expect not replied.is_empty()
  @states[key] = replied
  @tickets.swap_remove(key)
}

fn World.interrupt(edit self, key: Key) {
  for edit state in @states[key] {
    if state is :running(body) { state = :interrupted(body) }
  }
}

fn World.recover(edit self, loses_power: Bool, seed: Int) {
  if loses_power { @disk.lose_power(seed) } else { @disk.restart() }
  @store = with Device = edit @disk { Store.open() }
  @tickets = Map.of(@store.unresolved(), ticket => (ticket.key.size / 30, ticket))
  for key in 0..8 {
    @interrupt(key)
    @states[key].retain(state => (state is :interrupted(_)) == @tickets.has(key))
    expect not @states[key].is_empty()
  }
}

fn World.take_step(edit self, step: Step) {
  match step {
    :send(key, body) => @send(key, body)
    :finish(key, size) => @finish(key, size)
    :abandon(key) => if @tickets.get(key) is some(ticket) {
      @store.abandon(ticket)
      @interrupt(key)
    }
    :wait(seconds) => @now += Int(seconds) * 1s
    :expire => with Device = edit @disk { @store.expire(@now) } catch :disk_failed(_) {
      @recover(true, @replies_made)
    }
    :fail_after(calls) => @disk.fail_after(calls)
    :crash => @recover(false, 0)
    :lose_power(seed) => @recover(true, seed)
  }
}

// The small disk is often full. The larger one never is, but a long run still laps it.
fn run(steps: [Step], is_roomy: Bool) -> Int {
  var disk = SimulatedDisk.new(if is_roomy { 30_000 } else { 6000 })
  store = with Device = edit disk { Store.create(settings) }
  var world = World { disk, store, is_roomy }
  for step in steps { world.take_step(step) }
  world.recover(true, 0)
  for key in 0..8 { world.send(key, :tea) }
  world.replies_made
}

test "a store agrees with the model" (steps: List<Step>, is_roomy: Bool) {
  _ = run(steps, is_roomy)
}

test "a store agrees with the model over a long run" (seed: Int, is_roomy: Bool) {
  set_time_limit(120s)
  var rng = random.new(seed)
  steps = List.filled_by(3000, _ => match rng.below(20) {
    0..=6 => Step.send(rng.below(8), Body.all[rng.below(2)])
    7..=11 => :finish(rng.below(8), u8(rng.below(256)))
    12..=14 => :wait(u8(rng.below(4) * 10))
    15 => :abandon(rng.below(8))
    16 => :expire
    17 => :fail_after(rng.below(8))
    18 => :crash
    else => :lose_power(u8(rng.below(256)))
  })

  // A store that stayed full would fit the model too.
  expect run(steps, is_roomy) >= 50
}
