// How generations end, and are dropped once they have expired.

part of outcomes

// If a move can't read another request's outcome, this one goes ahead, and the next call tries
// again.
fn Store.expire_before_request(edit self, now: Moment) fails Problem {
  claim @carries_on_from(old self) and identical(@unfinished, old @unfinished)
  claim if succeeds { not @volume.is_in_doubt and has_synced_each_write() }
  claim if (old self).has_reserve() { never fails :full }
  claim if (old @volume).is_in_doubt {
    fails :needs_reopening and @volume.is_in_doubt and device.Device.write never called
  }

  claim every log: List<u8> {
    if runs_on(log) and (old self).is_sound(log) {
      @is_sound(log) and @keeps_outcomes_of(old self, log, now) and @adds_nothing_to(old self, log)
    }
  }

  @expire(now) catch :disk_failed(reason) {
    if @volume.is_in_doubt { fail :disk_failed(reason) }
  }
}

// On a disk that's too full for a seal, it waits for older generations to be dropped, or until it
// can be dropped itself.
fn Store.has_room_to_seal(self, now: Moment) -> Bool {
  @has_room_to_end(@size_to_end_generation(now), dropped: 0)
}

// Ending a generation copies the unfinished requests, and then needs the room to copy them again.
// It may write in the reserve, so long as the generations that it drops make that up.
fn Store.has_room_to_end(self, written: Int, dropped: Size) -> Bool {
  reserve = @load().after_seal().reserve(@volume.root.settings)
  freed = @head_without(dropped) - @volume.root.head
  written <= @volume.room() and written + reserve <= @volume.room() + freed
}

// The bytes of the current generation's seal, and of the copy of the unfinished requests after it.
fn Store.size_to_end_generation(self, now: Moment) -> Int {
  @current.seal_size(@volume.root.settings, now) + @unfinished.carried_size()
}

fn Store.has_every_outcome_expired(self, now: Moment) -> Bool {
  settings = @volume.root.settings
  @current.has_expired(settings, now)
    and generation.count_expired(@sealed(), settings, now) == @sealed().size
}

fn Store.drop_expired(edit self, now: Moment) fails Problem {
  claim device.Device.write.calls.size <= 1 and device.Device.read never called
  claim @carries_on_from(old self) and identical(@unfinished, old @unfinished)
  claim never fails :full
  claim if (old self).has_reserve() { @has_reserve() }
  claim if (old self).has_nothing_ahead_of(now) { @has_nothing_ahead_of(now) }

  // It drops generations whose latest outcome is past its period, up to the first whose isn't.
  spec before = (old self).sealed()
  spec cutoff = now.micros() - (old @volume).root.settings.retention.micros()
  claim @sealed().size <= before.size
    and identical(@sealed(), before[before.size - @sealed().size..])
  claim every gone in before[..before.size - @sealed().size] { gone.latest().micros() < cutoff }
  claim if succeeds and @sealed().first() is some(kept) { kept.latest().micros() >= cutoff }
  claim every log: List<u8> {
    if (old self).is_laid_out(log) { @loses_only_expired(old self, log, now) }
  }

  count = generation.count_expired(@sealed(), @volume.root.settings, now)
  if count == 0 { return }
  @volume.commit(Root { ..@volume.root, head: @head_without(count) })
  @generations.remove_oldest(count)
}

// Drops the current generation too, without sealing it. The log starts again with a copy of the
// unfinished requests, if there are any.
fn Store.drop_all(edit self, now: Moment) fails Problem {
  proved require @has_every_outcome_expired(now) and not @volume.is_in_doubt
  claim @carries_on_from(old self) and identical(@unfinished, old @unfinished)
  claim if succeeds { not @volume.is_in_doubt }
  claim if (old self).has_reserve() { never fails :full }
  claim Volume.commit.calls.size <= 1
  claim every Volume.append(_, bytes) returned _ { bytes.size == @unfinished.carried_size() }
  claim if (old @unfinished).by_key.size == 0 { device.Device.write.calls.size <= 1 }
  claim every log: List<u8> {
    if (old self).is_laid_out(log) { @loses_only_expired(old self, log, now) }
  }

  @end_generation(dropped: @sealed().size, added: [], out: [], now: now)
}

fn Store.seal(edit self, now: Moment) fails Problem {
  proved require @has_room_to_seal(now) and not @volume.is_in_doubt
  claim @carries_on_from(old self) and identical(@unfinished, old @unfinished)
  claim if succeeds { not @volume.is_in_doubt }
  claim if (old self).has_reserve() { never fails :full }
  claim Volume.commit.calls.size <= 1
  claim if (old self).has_nothing_ahead_of(now) { @has_nothing_ahead_of(now) }
  claim every log: List<u8> {
    if runs_on(log) and (old self).is_laid_out(log) { @loses_only_expired(old self, log, now) }
  }

  var out = List<u8>()
  sealed = @current.seal(@volume, @volume.root.newest_summary, now, edit out)
  prove every log: List<u8> {
    if appears_at(log, out, @volume.tail) {
      every hash: u64 {
        every record: Record {
          sealed.holds(log, hash, record) == @current.holds(log, hash, record)
        }
      }
    }
  }

  @end_generation(dropped: 0, added: [sealed], out: out, now: now)
}

// Ends the current generation, and begins the next with a copy of the unfinished requests. The
// oldest `dropped` go, and those in `added`, whose bytes are in `out`, follow the rest. Until the
// one root is written, all this is only bytes past the last record, which a replay ignores.
fn Store.end_generation(
  edit self,
  dropped: Size,
  take added: List<Sealed>,
  take out: List<u8>,
  now: Moment,
) fails Problem {
  spec before = old self
  spec kept = before.sealed()[dropped..]

  proved require dropped <= @sealed().size and not @volume.is_in_doubt
  proved require are_in_order(added, @volume.tail, @volume.tail + out.size)
  proved require if added.is_empty() {
    dropped == @sealed().size and out.is_empty()
  } else {
    @can_afford(out, dropped)
  }

  claim @carries_on_from(before) and identical(@unfinished, before.unfinished)
  claim @volume.root.horizon == before.volume.root.horizon
  claim if succeeds { not @volume.is_in_doubt }
  claim if not @volume.is_in_doubt { has_synced_each_write() }
  claim if before.has_reserve() or not (old added).is_empty() { never fails :full }

  // The reserve is whole as soon as the one root is written, so a crash can't find it short.
  claim Volume.commit.calls.size <= 1
  claim if (old added).is_empty() and before.unfinished.by_key.size == 0 {
    device.Device.write.calls.size <= 1
  }

  claim identical(@sealed(), if succeeds { kept + old added } else { before.sealed() })
  claim if succeeds { @current.span is none } else { identical(@current, before.current) }
  claim every log: List<u8> {
    if succeeds and runs_on(log) and not (old added).is_empty() {
      appears_at(log, old out, before.volume.tail)
    }
  }

  claim every log: List<u8> {
    if before.is_laid_out(log)
        and (fails or are_bounded(old added, log, before.volume.root.carried.position)) {
      @is_laid_out(log)
    }
  }

  claim every log: List<u8> {
    if succeeds {
      every hash: u64 {
        every record: Record {
          @holds(log, hash, record)
            == ((any at in dropped..before.sealed().size {
              before.sealed()[at].holds(log, hash, record)
            }) or any sealed in old added { sealed.holds(log, hash, record) })
        }
      }
    }
  }

  carried = if added.is_empty() and @unfinished.by_key.is_empty() {
    // If this root is lost, the gap stops a replay from taking the two generations for one.
    Extent { position: @volume.tail + 1, size: 0 }
  } else {
    extent = @unfinished.carry(@volume.tail, edit out)
    _ = @volume.append(out)
    extent
  }

  @volume.commit(Root {
    ..@volume.root,
    head: if added.is_empty() { carried.position } else { @head_without(dropped) },
    newest_summary: added.last()?.summary else @volume.root.newest_summary,
    carried,
    slice_ended: now,
  })

  @volume.resume_at(carried.end())
  @generations.remove_oldest(dropped)
  @generations.append(added)
  @current = Current.new()
  prove if before.is_in_order() { @is_in_order() }
  prove @load() == before.load().after_seal()
}

// Where the log will begin once this many of the oldest generations are dropped.
fn Store.head_without(self, dropped: Size) -> Size {
  if dropped == 0 { @volume.root.head } else { @sealed()[dropped - 1].summary.end() }
}
