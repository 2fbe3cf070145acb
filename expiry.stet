// How generations end, and are dropped once they have expired.

part of outcomes

// If a move can't read another request's reply, this one goes ahead, and the next call tries again.
fn Store.expire_before_request(edit self, now: Moment) fails Problem {
  claim @carries_on_from(old self) and identical(@unfinished, old @unfinished)
  claim if succeeds { not @volume.is_in_doubt and has_synced_each_write() }
  claim if (old self).has_reserve() { never fails :full }
  claim if (old @volume).is_in_doubt {
    fails :needs_reopening and @volume.is_in_doubt and device.Device.write never called
  }

  claim every log: List<u8> {
    if runs_on(log) and (old self).is_sound(log) {
      @is_sound(log) and @keeps_outcomes_of(old self, log, now) and @adds_nothing_to(old self, log)
    }
  }

  @expire(now) catch :disk_failed(reason) {
    if @volume.is_in_doubt { fail :disk_failed(reason) }
  }
}

// A seal copies the unfinished requests, and then needs the room to copy them again. On a disk too
// full for that, it waits for older generations to be dropped, or until it can be dropped itself.
fn Store.has_room_to_seal(self, now: Moment) -> Bool {
  @seal_size(now) + @load().after_seal().reserve(@volume.root.settings) <= @volume.room()
}

// The bytes that it would take to end the current generation, and begin the next.
fn Store.seal_size(self, now: Moment) -> Int {
  @current.seal_size(@volume.root.settings, now) + @unfinished.carried_size()
}

fn Store.has_every_outcome_expired(self, now: Moment) -> Bool {
  settings = @volume.root.settings
  @current.has_expired(settings, now)
    and generation.count_expired(@sealed(), settings, now) == @sealed().size
}

fn Store.drop_expired(edit self, now: Moment) fails Problem {
  claim device.Device.write.calls.size <= 1 and device.Device.read never called
  claim if (old self).has_reserve() { @has_reserve() }

  // It drops generations whose latest reply is past its period, up to the first whose isn't.
  spec before = (old self).sealed()
  spec cutoff = now.micros() - (old @volume).root.settings.retention.micros()
  claim @sealed().size <= before.size
    and identical(@sealed(), before[before.size - @sealed().size..])
  claim every gone in before[..before.size - @sealed().size] { gone.latest().micros() < cutoff }
  claim if succeeds and @sealed().first() is some(kept) { kept.latest().micros() >= cutoff }
  claim every log: List<u8> {
    if (old self).is_laid_out(log) { @loses_only_expired(old self, log, now) }
  }

  count = generation.count_expired(@sealed(), @volume.root.settings, now)
  if count == 0 { return }
  @volume.commit(Root { ..@volume.root, head: @sealed()[count - 1].summary.end() })
  @generations.remove_oldest(count)
}

// Drops the current generation too, without sealing it. The log starts again with a copy of the
// unfinished requests, if there are any.
fn Store.drop_all(edit self, now: Moment) fails Problem {
  proved require @has_every_outcome_expired(now) and not @volume.is_in_doubt
  claim @carries_on_from(old self) and identical(@unfinished, old @unfinished)
  claim if succeeds { not @volume.is_in_doubt }
  claim if (old self).has_reserve() { never fails :full }

  // The copy uses the reserve, and the one root gives it back, so a crash can't find it short.
  claim Volume.commit.calls.size <= 1
  claim every log: List<u8> {
    if (old self).is_laid_out(log) { @loses_only_expired(old self, log, now) }
  }

  carried = if @unfinished.by_key.is_empty() {
    // If this root is lost, the gap stops a replay from taking the two generations for one.
    Extent { position: @volume.tail + 1, size: 0 }
  } else {
    var out = List<u8>()
    _ = @unfinished.carry(@volume.tail, edit out)
    @volume.append(out)
  }

  @volume.commit(Root { ..@volume.root, head: carried.position, carried, slice_ended: now })
  @volume.resume_at(carried.end())
  @generations = Generations([])
  @current = Current.new()
}

// Until the root is written, the seal is only bytes past the last record, which a replay ignores.
fn Store.seal(edit self, now: Moment) fails Problem {
  proved require @has_room_to_seal(now) and not @volume.is_in_doubt
  claim @carries_on_from(old self) and identical(@unfinished, old @unfinished)
  claim if succeeds { not @volume.is_in_doubt }
  claim if (old self).has_reserve() { never fails :full }

  // The reserve is whole as soon as the one root is written, so a crash can't find it short.
  claim Volume.commit.calls.size <= 1
  claim every log: List<u8> {
    if runs_on(log) and (old self).is_laid_out(log) { @loses_only_expired(old self, log, now) }
  }

  var out = List<u8>()
  sealed = @current.seal(@volume, @volume.root.newest_summary, now, edit out)
  carried = @unfinished.carry(@volume.tail, edit out)

  // So the append can fail only on the disk.
  prove out.size == @seal_size(now) and out.size <= @volume.room()
  _ = @volume.append(out)
  @volume.commit(Root { ..@volume.root, newest_summary: sealed.summary, carried, slice_ended: now })
  @generations.push(sealed)
  @current = Current.new()
}
