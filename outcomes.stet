// Remembers each request's key and reply across crashes, so that a retry is never carried out
// twice.
//
// Call `begin` before doing a request's work, and do the work only if the answer is `:new` or
// `:again`. Then call `finish` with the reply, before sending it.

pub module

part expiry, moves, recovery, requests, rules

import sha256
import siphash
import ./device
import ./storage/ahead { Move }
import ./storage/eras
import ./storage/filter { Probe }
import ./storage/generation { Current, Sealed }
import ./storage/generations { Generations }
import ./storage/journal { Fingerprint, Outcome, Record }
import ./storage/problem
import ./storage/releases { Stamp }
import ./storage/reserve { Load }
import ./storage/root as roots { Root }
import ./storage/settings
import ./storage/table { Entry }
import ./storage/unfinished { Intention, Unfinished }
import ./storage/volume as volumes { Extent, Volume, reads_from, runs_on }

pub type Period = settings.Period
pub type Problem = problem.Problem
pub type Settings = settings.Settings

pub const max_note_size = problem.max_note_size

pub type Answer =
  // The intention is safely on the disk. Do the work, and pass the ticket to `finish`.
  | new(Ticket)
  // The request was released, and this is a fresh attempt. Carry on as for `:new`.
  | again(Ticket)
  | in_progress
  // The reply that was recorded.
  | finished(List<u8>)
  // The key was used with a different body.
  | conflict
  // The work was interrupted, and may or may not have been done.
  | unresolved

// The right to record one attempt's notes, and its reply or its release. It stays good if the store
// is opened again.
pub type Ticket {
  pub readonly key: List<u8>,
  pub readonly began: Moment,
  // The request's last note, if the ticket came from `unresolved` and there is one.
  pub readonly note: List<u8>? = none,
  hash: u64,
  fingerprint: Fingerprint,
  serial: Size,
}

// Only one Store may use a disk at a time.
pub unique type Store {
  volume: Volume,
  unfinished: Unfinished,
  current: Current,
  generations: Generations,
  // The move that was last worked out, which may still be waiting.
  planned: Move? = none,
}
  // No call uses up the reserve, even one that fails, unless the store then has to be opened again.
  claim every pub method {
    if (old self).has_reserve() { @has_reserve() or @volume.is_in_doubt }
  }
  // No other call changes the reply room, or anything else that was chosen at creation.
  claim every pub method except [set_reply_room] { @volume.has_settings_of(old @volume) }
  // A store that has to be opened again stays so, and writes nothing more.
  claim every pub method {
    if (old @volume).is_in_doubt { @volume.is_in_doubt and device.Device.write never called }
  }
  // No call moves the horizon back, and so leaves a record past it.
  claim every pub method { @volume.root.horizon >= (old @volume).root.horizon }
  // No call moves the tail back, so an open store never gives out the same serial twice.
  claim every pub method { @volume.tail >= (old @volume).tail }
  // No call gives a key a second outcome, or frees a part of the log that's needed.
  claim every pub method {
    every log: List<u8> {
      if runs_on(log) and (old self).is_sound(log) { @is_sound(log) }
    }
  }
  // Only `release` lets a request be offered again.
  claim every pub method except [release] {
    every log: List<u8> {
      if runs_on(log) and (old self).is_sound(log) { @adds_no_release_to(old self, log) }
    }
  }

// Makes an empty store, which takes the whole of a blank disk.
pub fn Store.create(settings: Settings = Settings {}) -> Store fails Problem
    uses Random, device.Device {
  // Every byte of the secret is drawn at random.
  claim before volumes.create(_, chosen) {
    any Random.bytes(_) returned drawn { drawn == chosen[..] }
  }

  claim if succeeds { has_synced_each_write() }

  var secret = [u8(0); 16]
  secret.copy_from(Random.bytes(16))
  volumes.create(settings, secret)
  Store.open()
}

// Opens the disk's store. Every request that had begun and not finished is now unresolved.
pub fn Store.open() -> Store fails Problem uses device.Device {
  claim if succeeds {
    every _, intention in result.unfinished.by_key { not intention.is_running }
  }

  claim if succeeds { has_synced_each_write() }
  tested claim if succeeds { result.has_reserve() }

  volume = volumes.open()
  if volume.may_have_lost_root { recover_from_lost_root(volume) } else { recover(volume) }
}

// Says what's known of a request, and records the intention to carry it out if it's new or
// released.
pub fn Store.begin(edit self, key: [u8], body: [u8], now: Moment) -> Answer fails Problem
    uses device.Device {
  // Work is only offered once all that was written has been synced, and it's then in progress.
  claim if succeeds and result is :new(_) | :again(_) {
    journal.append returned _ and @unfinished.by_key.get(key)?.is_running == true
  }

  claim if succeeds { has_synced_each_write() }

  // It writes only through the two functions whose claims say where they write.
  claim never uses device.Device.write except [Volume.append, Volume.commit]

  // The intention that's recorded is this request's.
  claim before journal.append(_, record) {
    record.key == key
      and record.fingerprint == sha256.sha256(body)
      and record.kind is :intention | :again(_)
  }

  // Each attempt begins now, with the present reply room, no note, and a serial that no record in
  // the log has. Its ticket has its key, body and time.
  claim if succeeds and result is :new(ticket) | :again(ticket) {
    ticket.key == key
      and ticket.is_for(@unfinished)
      and ticket.serial >= (old @volume).tail
      and @unfinished.by_key.get(key) == Intention {
        fingerprint: sha256.sha256(body),
        began: now,
        serial: ticket.serial,
        room: (old @volume).root.settings.reply_room,
        is_running: true,
      }
  }

  claim if (old @volume).is_in_doubt { fails :needs_reopening }

  // An unfinished request is never offered again, however much time has passed.
  claim if succeeds and (old @unfinished).by_key.get(key) is some(intention) {
    if intention.fingerprint != sha256.sha256(body) {
      result is :conflict
    } else if intention.is_running {
      result is :in_progress
    } else {
      result is :unresolved
    }
  }

  // For its whole period, a finished key gets its reply and a released one is offered again, or
  // either is a conflict if the body differs.
  claim every log: List<u8> {
    if succeeds and runs_on(log) and (old self).is_sound(log) {
      every record: Record {
        if record.key == key and (old self).owes(log, record, now) {
          if record.fingerprint == sha256.sha256(body) {
            (result is :finished(reply) and record.kind == :reply(reply))
              or (result is :again(_) and record.kind is :release(_))
          } else {
            result is :conflict
          }
        }
      }
    }
  }

  // A key that the store doesn't know is new.
  claim every log: List<u8> {
    if succeeds and result is not :new(_) and runs_on(log) and (old self).is_sound(log) {
      (old @unfinished).by_key.has(key)
        or any record: Record { (old self).remembers(log, record) and record.key == key }
    }
  }

  // Nobody gets another request's reply.
  claim every log: List<u8> {
    if succeeds and result is :finished(reply) and runs_on(log) and (old self).is_sound(log) {
      any record: Record {
        (old self).remembers(log, record)
          and record.key == key
          and record.fingerprint == sha256.sha256(body)
          and record.kind == :reply(reply)
      }
    }
  }

  // A request is offered again only for a release, which is then used up.
  claim every log: List<u8> {
    if succeeds and result is :again(_) and runs_on(log) and (old self).is_sound(log) {
      any record: Record {
        (old self).remembers(log, record)
          and record.key == key
          and record.fingerprint == sha256.sha256(body)
          and record.kind is :release(_)
          and not @remembers(log, record)
      }
    }
  }

  // It forgets nothing that's still owed, even if it fails.
  claim every other, intention in (old @unfinished).by_key {
    @unfinished.by_key.get(other) == intention
  }

  claim every log: List<u8> {
    if runs_on(log) and (old self).is_sound(log) {
      every record: Record {
        if (old self).owes(log, record, now) {
          @owes(log, record, now)
            or (succeeds
              and result is :again(_)
              and record.key == key
              and record.kind is :release(_))
        }
      }
    }
  }

  @expire_before_request(now)
  prove every log: List<u8> {
    if runs_on(log) and (old self).is_sound(log) {
      @is_sound(log) and @keeps_outcomes_of(old self, log, now)
    }
  }

  fingerprint = sha256.sha256(body)
  if @unfinished.by_key.get(key) is some(intention) {
    if intention.fingerprint != fingerprint { return :conflict }
    return if intention.is_running { :in_progress } else { :unresolved }
  }

  hash = key_hash(@volume, key)
  earlier = @recall(key, hash) else return :new(@begin_new(key, hash, fingerprint, now))
  if earlier.fingerprint != fingerprint { return :conflict }
  serial = earlier.release_serial else return :finished(copy earlier.reply())
  stamp = Stamp { time: earlier.time, serial }
  :again(@begin_again(key, earlier.entry, fingerprint, stamp, now))
}

// Records how far a request's work has got, in place of its last note. The note is safely on the
// disk when this returns, and `unresolved` shows it. If this fails, don't do what it announces.
pub fn Store.note(edit self, ticket: Ticket, note: [u8], now: Moment) fails Problem
    uses device.Device {
  claim if (old @volume).is_in_doubt { fails :needs_reopening }

  // It's refused for the first problem that applies.
  spec was = (old @unfinished).by_key.get(ticket.key)
  spec is_good = ticket.is_for(old @unfinished) and ticket.hash == key_hash(old @volume, ticket.key)
  claim if succeeds { is_good and was?.is_running == true and note.size <= 256 }
  claim if Store.expire_before_request returned _ {
    if not is_good {
      fails :stale_ticket
    } else if was?.is_running == false {
      fails :unresolved
    } else {
      (fails :note_too_long) == (note.size > 256)
    }
  }

  claim before journal.append(_, record) { record.key == ticket.key and record.kind == :note(note) }
  claim if succeeds { journal.append returned _ }
  claim if succeeds { has_synced_each_write() }
  claim never uses device.Device.write except [Volume.append, Volume.commit]

  // It changes just this request's note, and not even that if it fails.
  claim if fails { identical(@unfinished, old @unfinished) }
  claim every other, intention in (old @unfinished).by_key {
    @unfinished.by_key.get(other)
      == if succeeds and other == ticket.key {
        Intention { ..intention, note: copy note }
      } else {
        intention
      }
  }

  claim every log: List<u8> {
    if runs_on(log) and (old self).is_sound(log) { @keeps_outcomes_of(old self, log, now) }
  }

  @expire_before_request(now)
  intention = @intention_for(ticket)
  if not intention.is_running { fail :unresolved }
  if note.size > max_note_size { fail :note_too_long }

  record = Record {
    key: ticket.key,
    fingerprint: intention.fingerprint,
    time: now,
    kind: :note(note),
  }

  _ = @append(record, @load().after_note(intention, note))
  @keep_note(ticket.key, note, now)
}

// Records a request's reply, which is safely on the disk when this returns. If it fails, the
// ticket can be used again.
pub fn Store.finish(edit self, ticket: Ticket, reply: [u8], now: Moment) fails Problem
    uses device.Device {
  // A full disk never refuses a reply that fits its room.
  claim if (old self).has_reserve() and reply.size <= (old @volume).root.settings.reply_room {
    never fails :full
  }

  // Nor one that fits the room that its request was accepted with.
  claim if (old self).has_reserve()
      and (old @unfinished).by_key.get(ticket.key) is some(accepted)
      and reply.size <= accepted.room {
    never fails :full
  }

  claim if (old @volume).is_in_doubt { fails :needs_reopening }

  // A ticket can't finish another attempt with the same key.
  claim if succeeds { ticket.is_for(old @unfinished) }

  // The record has this reply and time, and the key and body that the request began with.
  claim before journal.append(_, record) {
    record.key == ticket.key
      and record.fingerprint == (old @unfinished).by_key.get(ticket.key)?.fingerprint
      and record.time == now
      and record.kind == :reply(reply)
  }

  claim if succeeds { journal.append returned _ }
  claim if succeeds { has_synced_each_write() }

  // It writes only through the two functions whose claims say where they write.
  claim never uses device.Device.write except [Volume.append, Volume.commit]

  // The store then remembers that record.
  claim every log: List<u8> {
    if succeeds and runs_on(log) {
      every journal.append(_, record) returned _ { @remembers(log, record) }
    }
  }

  // It forgets nothing that's still owed, even if it fails.
  claim every other, intention in (old @unfinished).by_key {
    @unfinished.by_key.get(other) == intention or (succeeds and other == ticket.key)
  }

  claim every log: List<u8> {
    if runs_on(log) and (old self).is_sound(log) { @keeps_outcomes_of(old self, log, now) }
  }

  @expire_before_request(now)
  intention = @intention_for(ticket)
  fingerprint = intention.fingerprint
  record = Record { key: ticket.key, fingerprint, time: now, kind: :reply(reply) }
  load_after = @load().after_finish(ticket.key.size, intention, @settings())
  @record_outcome(record, ticket.hash, load_after)
}

// Records that none of a request's work was done, so that its next retry is answered with `:again`.
// The store can't tell whether that's true. The release is safely on the disk when this returns.
pub fn Store.release(edit self, ticket: Ticket, now: Moment) fails Problem uses device.Device {
  // A full disk never refuses it.
  claim if (old self).has_reserve() { never fails :full }
  claim if (old @volume).is_in_doubt { fails :needs_reopening }

  // A ticket can't release another attempt, and no ticket is good once its request is released.
  claim if succeeds {
    ticket.is_for(old @unfinished) and not @unfinished.by_key.has(ticket.key)
  }

  claim before journal.append(_, record) {
    record.key == ticket.key
      and record.fingerprint == (old @unfinished).by_key.get(ticket.key)?.fingerprint
      and record.time == now
      and record.kind is :release(_)
  }

  claim if succeeds { journal.append returned _ }
  claim if succeeds { has_synced_each_write() }
  claim never uses device.Device.write except [Volume.append, Volume.commit]

  // The store then remembers that record, and no other that it didn't before.
  claim every log: List<u8> {
    if succeeds and runs_on(log) {
      every journal.append(_, record) returned _ { @remembers(log, record) }
    }
  }

  claim every log: List<u8> {
    if runs_on(log) and (old self).is_sound(log) {
      every record: Record {
        if @remembers(log, record) {
          (old self).remembers(log, record) or (succeeds and record.key == ticket.key)
        }
      }
    }
  }

  // It forgets nothing that's still owed, even if it fails.
  claim every other, intention in (old @unfinished).by_key {
    @unfinished.by_key.get(other) == intention or (succeeds and other == ticket.key)
  }

  claim every log: List<u8> {
    if runs_on(log) and (old self).is_sound(log) { @keeps_outcomes_of(old self, log, now) }
  }

  @expire_before_request(now)
  intention = @intention_for(ticket)
  fingerprint = intention.fingerprint
  record = Record { key: ticket.key, fingerprint, time: now, kind: :release(@volume.tail) }
  load_after = @load().after_release(ticket.key.size, intention, @settings())
  @record_outcome(record, ticket.hash, load_after)
}

// Makes a request unresolved, for when its worker has stopped without knowing the outcome.
pub fn Store.abandon(edit self, ticket: Ticket) fails Problem {
  claim if succeeds { @unfinished.by_key.get(ticket.key)?.is_running == false }

  // It refuses just the tickets that aren't for an attempt of this store's.
  claim if ticket.is_for(old @unfinished) and ticket.hash == key_hash(old @volume, ticket.key) {
    succeeds
  } else {
    fails :stale_ticket
  }

  claim every other, intention in (old @unfinished).by_key {
    @unfinished.by_key.get(other) == intention
      or (succeeds and other == ticket.key and intention.serial == ticket.serial)
  }

  // It forgets nothing.
  claim identical(@volume, old @volume)
    and identical(@current, old @current)
    and identical(@generations, old @generations)
  claim every key: List<u8> {
    @unfinished.by_key.get(key)?.fingerprint == (old @unfinished).by_key.get(key)?.fingerprint
      and @unfinished.by_key.get(key)?.note == (old @unfinished).by_key.get(key)?.note
      and @unfinished.by_key.get(key)?.room == (old @unfinished).by_key.get(key)?.room
  }

  _ = @intention_for(ticket)
  @unfinished.abandon(ticket.key)
}

// Makes every request unresolved that's in progress and began before the moment, and returns how
// many there were. Their workers can still finish or release, but their next notes are refused.
pub fn Store.give_up(edit self, began_before: Moment) -> Size uses nothing {
  claim result == (old @unfinished).by_key.entry_list()
    .count(entry => entry.value.is_running and entry.value.began < began_before)
  claim every key: List<u8> {
    @unfinished.by_key.get(key)
      == (old @unfinished).by_key.get(key).map(was => was.given_up(began_before))
  }

  // It forgets nothing.
  claim identical(@volume, old @volume)
    and identical(@current, old @current)
    and identical(@generations, old @generations)

  @unfinished.give_up(began_before)
}

// Returns a ticket for each unresolved request, in the order that they began. Once you've found out
// what became of one, pass it to `finish` or `release`.
pub fn Store.unresolved(self) -> List<Ticket> {
  claim every key, intention in @unfinished.by_key {
    intention.is_running
      or any ticket in result { ticket.key == key and ticket.serial == intention.serial }
  }

  claim every ticket in result { ticket.is_for(@unfinished) }
  claim every ticket in result { @unfinished.by_key.get(ticket.key)?.is_running == false }
  claim every ticket in result {
    @unfinished.by_key.get(ticket.key) is some(intention) and ticket.note == intention.note
  }

  var tickets = List<Ticket>()
  for key, intention in @unfinished.by_key {
    if intention.is_running { continue }
    hash = key_hash(@volume, key)
    tickets.push(Ticket {
      key,
      began: intention.began,
      note: intention.note,
      hash,
      fingerprint: intention.fingerprint,
      serial: intention.serial,
    })
  }

  tickets.sort_by_int(ticket => ticket.serial)
  tickets
}

// Returns the settings as they now stand.
pub fn Store.settings(self) -> Settings uses nothing { @volume.root.settings }

// Changes the bytes that are set aside for each reply, which is safely on the disk when this
// returns. It fails with `:full`, and changes nothing, if the disk can't give that much to each
// unfinished request. One that was accepted with more keeps that until it's finished or released.
pub fn Store.set_reply_room(edit self, size: Size) fails Problem uses device.Device {
  spec before = old self
  spec was = before.volume.root

  claim if before.volume.is_in_doubt { fails :needs_reopening }

  // It changes only the reply room, and not even that if it fails.
  claim @settings()
    == if succeeds { Settings { ..was.settings, reply_room: size } } else { was.settings }
  claim @volume.root.secret == was.secret and @volume.root.capacity == was.capacity

  // A new size takes one write, of a root that has it. The same size takes none, nor does a
  // refusal.
  claim device.Device.read never called and device.Device.write.calls.size <= 1
  claim never uses device.Device.write except [Volume.commit]
  claim before Volume.commit(_, root) { root.settings.reply_room == size }
  claim if succeeds and size != was.settings.reply_room { device.Device.write returned _ }
  claim if succeeds { has_synced_each_write() }
  claim if size == was.settings.reply_room or fails :full {
    device.Device.write never called and device.Device.sync never called
  }

  // Only unfinished requests can make it fail for lack of room.
  claim if before.has_reserve() and before.unfinished.by_key.size == 0 { never fails :full }

  // It forgets nothing, and takes no room from a request that was accepted.
  claim identical(@current, before.current) and identical(@generations, before.generations)
  claim every log: List<u8> {
    every record: Record { @remembers(log, record) == before.remembers(log, record) }
  }

  claim @unfinished.keeps_requests_of(before.unfinished)

  if @volume.is_in_doubt { fail :needs_reopening }
  if size == @settings().reply_room { return }

  root = Root {
    ..@volume.root,
    settings: Settings { ..@settings(), reply_room: size },
    eras: eras.add(@volume.root.eras, @volume.tail, @unfinished),
  }

  unfinished = @unfinished.under(root)
  load_after = Load { ..@load(), extra_room: unfinished.extra_room }
  prove if @unfinished.by_key.size == 0 { load_after == @load() }
  if load_after.is_short(root.settings, @volume.room()) { fail :full }
  @volume.commit(root)
  @unfinished = unfinished
}

// Seals the current generation if its slice is over, and drops the generations that have expired,
// moving any that are stamped later than `now` out of their way.
// Each call that's given the time does this itself, so it's only needed to move the work to a quiet
// moment.
pub fn Store.expire(edit self, now: Moment) fails Problem uses device.Device {
  claim identical(@unfinished, old @unfinished)
  claim if succeeds { not @volume.is_in_doubt }
  claim if not @volume.is_in_doubt { has_synced_each_write() }
  claim if (old @volume).is_in_doubt { fails :needs_reopening }
  claim if (old self).has_reserve() { never fails :full }

  // It reads nothing and moves nothing, unless an outcome is stamped later than now.
  claim if (old self).has_nothing_ahead_of(now) {
    device.Device.read never called and Store.move_oldest never called
  }

  // Unless it leaves a generation sealed, it writes just a root and the unfinished requests.
  claim if succeeds and @sealed().is_empty() {
    every Volume.append(_, bytes) returned _ { bytes.size <= @unfinished.carried_size() }
  }

  claim if succeeds and @sealed().is_empty() and @unfinished.by_key.size == 0 {
    device.Device.write.calls.size <= 1
  }

  // It loses no outcome that's within its period, even if it fails.
  claim every log: List<u8> {
    if runs_on(log) and (old self).is_laid_out(log) { @loses_only_expired(old self, log, now) }
  }

  if @volume.is_in_doubt { fail :needs_reopening }
  if @current.is_slice_over(@volume.root, now) {
    if @has_every_outcome_expired(now) { return @drop_all(now) }
    if @has_room_to_seal(now) { @seal(now) }
  }

  prove every log: List<u8> {
    if runs_on(log) and (old self).is_laid_out(log) { @loses_only_expired(old self, log, now) }
  }

  @drop_expired(now)
  prove every log: List<u8> {
    if runs_on(log) and (old self).is_laid_out(log) { @loses_only_expired(old self, log, now) }
  }

  prove if Store.seal called { not @sealed().is_empty() }
  @let_expired_pass(now)
}

fn Store.sealed(self) -> [Sealed] { @generations.oldest_first() }

fn Store.load(self) -> Load {
  Load {
    outcomes: @current.outcomes.size,
    releases: @current.releases.size(),
    taken_up: @current.taken_up.size,
    unfinished: @unfinished.by_key.size,
    key_bytes: @unfinished.key_bytes,
    note_bytes: @unfinished.note_bytes,
    extra_room: @unfinished.extra_room,
  }
}

// A record's tag starts its hash with a position, and no position is this large.
fn key_hash(volume: Volume, key: [u8]) -> u64 {
  siphash.siphash13(volume.root.secret, u64.max_value(), key)
}
