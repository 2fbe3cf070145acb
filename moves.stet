// How a generation that's stamped ahead is moved out of the way of expired ones.

part of outcomes

// Moves generations that are ahead of the clock, one at a time, until they hold up no expired one.
fn Store.let_expired_pass(edit self, now: Moment) fails Problem {
  proved require not @volume.is_in_doubt
  claim @carries_on_from(old self) and identical(@unfinished, old @unfinished)
  claim @volume.root.horizon == (old @volume).root.horizon
  claim if succeeds { not @volume.is_in_doubt }
  claim if not @volume.is_in_doubt { has_synced_each_write() }
  claim never fails :full

  claim if (old self).has_nothing_ahead_of(now) {
    device.Device.read never called and Store.move_oldest never called
  }

  // A move always leaves a generation.
  claim @sealed().is_empty() == (old self).sealed().is_empty()
  claim if @sealed().is_empty() {
    Volume.append never called and device.Device.write never called
  }

  claim every log: List<u8> {
    if runs_on(log) and (old self).is_laid_out(log) { @loses_only_expired(old self, log, now) }
  }

  var held_up_end = 0
  for _ in 0..@sealed().size {
    invariant if (old self).has_nothing_ahead_of(now) {
      @has_nothing_ahead_of(now)
        and held_up_end == 0
        and device.Device.read never called
        and Store.move_oldest never called
    }

    invariant every log: List<u8> {
      if runs_on(log) and (old self).is_laid_out(log) { @loses_only_expired(old self, log, now) }
    }

    // A search passes all that have to be moved, so it isn't repeated until what it found is freed.
    settings = @volume.root.settings
    if @volume.root.head >= held_up_end {
      held_up_end = ahead.find_held_up(@sealed(), settings, now) else return
    }

    if @is_move_waiting(now) { return }
    owed = ahead.read_owed(@sealed()[0], @volume, now) catch :damaged {
      @planned = Move.of_damaged(@sealed()[0], now)
      return
    }

    move = Move(@sealed()[0], owed, settings, now)
    @planned = move
    if not @can_move(move, now) { return }
    @move_oldest(move, owed, now)
  }
}

fn Store.is_move_waiting(self, now: Moment) -> Bool {
  @planned is some(move)
    and move.summary == @sealed()[0].summary
    and not settings.has_expired(@volume.root.settings, move.time, now)
    and not @can_move(move, now)
}

fn Store.can_move(self, move: Move, now: Moment) -> Bool {
  size = @size_to_end_generation(now) + (move.size else return false)
  move.time > now and @has_room_to_end(size, @count_freed_by_move(now))
}

// The oldest generation goes, along with the expired ones right after it.
fn Store.count_freed_by_move(self, now: Moment) -> Size {
  1 + generation.count_expired(@sealed()[1..], @volume.root.settings, now)
}

// Ends the current generation, and puts the oldest one's outcomes after it. As with a seal, nothing
// has happened until the one root is written.
fn Store.move_oldest(edit self, move: Move, owed: [Outcome], now: Moment) fails Problem {
  proved require not @sealed().is_empty() and not @volume.is_in_doubt
  proved require @can_move(move, now)
  proved require move.size is some(size) and size >= ahead.most_written(owed, @volume.root.settings)
  claim @carries_on_from(old self)
    and identical(@unfinished, old @unfinished)
    and not @sealed().is_empty()
  claim @volume.root.horizon == (old @volume).root.horizon
  claim if succeeds { not @volume.is_in_doubt }
  claim if not @volume.is_in_doubt { has_synced_each_write() }
  claim never fails :full
  claim Volume.commit.calls.size <= 1

  spec cutoff = now.micros() - (old @volume).root.settings.retention.micros()
  claim every log: List<u8> {
    if runs_on(log) and (old self).is_laid_out(log) { @is_laid_out(log) }
  }

  claim every log: List<u8> {
    if runs_on(log)
        and (old self).is_laid_out(log)
        and ahead.are_owed_by(owed, (old self).sealed()[0], log, cutoff) {
      @keeps_outcomes_of(old self, log, now) and @adds_nothing_to(old self, log)
    }
  }

  var out = List<u8>(), added = List<Sealed>()
  if @current.span is not none {
    added.push(@current.seal(@volume, @volume.root.newest_summary, now, edit out))
  }

  previous = added.last()?.summary else @volume.root.newest_summary
  added.push(ahead.put_moved(owed, @volume, previous, now, edit out))
  count = @count_freed_by_move(now)
  spec listed = added
  spec before = old self
  @end_generation(count, added, out, now)

  // The added generations have the current one's outcomes, and those that the oldest owed.
  prove every log: List<u8> {
    if runs_on(log) {
      every hash: u64 {
        every record: Record {
          (any sealed in listed { sealed.holds(log, hash, record) })
            == (before.current.holds(log, hash, record) or ahead.lists(owed, hash, record))
        }
      }
    }
  }

  // The others that were dropped had only expired outcomes.
  prove every at in 1..count { before.sealed()[at].latest().micros() < cutoff }
  prove every log: List<u8> {
    if before.is_laid_out(log) {
      every at in 1..count {
        every record: Record {
          if before.sealed()[at].holds(log, key_hash(@volume, record.key), record) {
            record.time.micros() < cutoff
          }
        }
      }
    }
  }
}
