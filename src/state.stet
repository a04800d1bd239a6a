// All that survives a restart, and the rules for changing it. Nothing here waits or reads a clock.
part snapshot_proof

import bytes { Bytes }
import server/state_machine
import ./ids { Ids, same_keys_give_same_count }
import ./outbox { Batch, Outbox, ends_before, is_one_page }
import ./outboxes { Outboxes }
import ./schedule { Schedule }
import ./timer {
  Deadline, Key, Line, Pending, Repeat, Timer, has_key, has_distinct_keys, is_in_firing_order,
}

pub type Refusal =
  | exists       // The client already has a timer with that id.
  | unknown      // The client has no such timer or batch.
  | fired        // All that's left of the timer is in a batch, so it's too late to change it.
  | invalid      // A MOVE would put the last of a numbered series after the year 9999.
  | quota        // The client has as many timers as it may.
  | nothing_due  // A tick would fire no timer.

pub type State {
  pub readonly schedule: Schedule = Schedule(),
  pub readonly outboxes: Outboxes = Outboxes(),

  // Each client's ids, from when they're set until they're neither pending nor in a batch. One that
  // has fired stays in use, or a SET that's repeated after a lost reply could wake its client
  // twice.
  ids_in_use: Ids = Ids(),
}
  // The ids in use are exactly those of the timers that are pending or in a batch.
  claim every key: Key {
    @ids_in_use.has(key) == (@schedule.pending.has(key) or @outboxes.has_fired(key))
  }
  // A pending timer is waiting just while it's in a batch, so it can't fire into a second one.
  claim every key: Key {
    if @schedule.pending.get(key) is some(pending) {
      pending.is_waiting == @outboxes.has_fired(key)
    }
  }
  // What's pending of it is what its line doesn't count, though that may have been moved.
  claim every owner: Text {
    every number: Int {
      every line in @outboxes.lines(owner, number) {
        if @schedule.pending.get(line.timer.key) is some(pending) {
          line.runs > 0 and pending == line.rest()?.moved_to(pending.timer.deadline)
        }
      }
    }
  }
  // **Never twice.** No batch changes, none comes back after it's gone, and no number is reused.
  claim every method except [restore] {
    every owner: Text {
      @last_number(owner) >= (old self).last_number(owner) and every number: Int {
        number > (old self).last_number(owner)
          or @batch(owner, number) is none
          or @batch(owner, number) == (old self).batch(owner, number)
      }
    }
  }

pub spec fn State.pending(self, key: Key) -> Pending? { @schedule.pending.get(key) }

pub spec fn State.last_number(self, owner: Str) -> Int { @outboxes.last_number(owner) }

pub spec fn State.batch(self, owner: Str, number: Int) -> Batch? { @outboxes.batch(owner, number) }

// The timer is pending, or in a batch that hasn't been acknowledged.
pub spec fn State.holds(self, key: Key) -> Bool {
  @pending(key) is not none or @outboxes.has_fired(key)
}

// How much of its quota an owner has used.
pub spec fn State.timer_count(self, owner: Str) -> Int { @ids_in_use.count(owner) }

// How many of a batch's timers have no occurrence left, and so end with its ACK.
pub spec fn State.finished_count(self, owner: Str, number: Int) -> Int {
  @outboxes.lines(owner, number).count(line => not @schedule.pending.has(line.timer.key))
}

// The only change to the counts is that this owner's has grown by `change`.
pub spec fn State.counts_differ_by(self, before: State, owner: Str, change: Int) -> Bool {
  every name: Text {
    @timer_count(name) == before.timer_count(name) + if name == owner { change } else { 0 }
  }
}

pub fn State.new() -> State {
  claim every key: Key { not result.holds(key) }
  claim every owner: Text {
    result.timer_count(owner) == 0 and result.last_number(owner) == 0
  }

  State {}
}

pub fn State.set(
  edit self,
  key: Key,
  deadline: Deadline,
  payload: Str,
  max_timers: Size,
  repeat: Repeat? = none,
) {
  claim if (old self).holds(key) {
    fails Refusal.exists
  } else if (old self).timer_count(key.owner) >= max_timers {
    fails Refusal.quota
  } else {
    succeeds
  }

  claim @counts_differ_by(old self, key.owner, if succeeds { 1 } else { 0 })
  claim if succeeds {
    @pending(key) is some(Pending { timer, is_waiting })
      and timer.deadline == deadline
      and timer.payload == payload
      and timer.repeat?.value == repeat
      and not is_waiting
      // Of the timers with its deadline, it will be the last to fire.
      and every other: Key {
        if (old self).pending(other) is some(earlier) { earlier.timer.serial < timer.serial }
      }
  }

  claim every other: Key {
    if other != key or fails { @pending(other) == (old self).pending(other) }
  }

  claim identical(@outboxes, old @outboxes)

  if @ids_in_use.has(key) { fail Refusal.exists }
  if @ids_in_use.count(key.owner) >= max_timers { fail Refusal.quota }
  @schedule.add(key, deadline, payload, repeat)
  _ = @ids_in_use.add(key)
}

pub fn State.cancel(edit self, key: Key) {
  // **Cancelling.** Any pending timer can be cancelled, and a tick only fires pending ones.
  claim succeeds == ((old self).pending(key) is not none) and @pending(key) is none
  claim if fails {
    if @outboxes.has_fired(key) { fails Refusal.fired } else { fails Refusal.unknown }
  }

  claim every other: Key { other == key or @pending(other) == (old self).pending(other) }
  claim @counts_differ_by(
    old self,
    key.owner,
    if succeeds and not @outboxes.has_fired(key) { -1 } else { 0 },
  )
  claim identical(@outboxes, old @outboxes)

  removed = @schedule.remove(key) else {
    fail if @ids_in_use.has(key) { Refusal.fired } else { Refusal.unknown }
  }

  // A waiting timer's line stays in its batch, and keeps the id until that's acknowledged.
  if not removed.is_waiting { @ids_in_use.remove(key) }
}

// Gives a pending timer a new deadline. If it's waiting, it goes on waiting, and its line stays as
// it is.
pub fn State.move(edit self, key: Key, deadline: Deadline) {
  claim if (old self).pending(key) is some(pending) {
    if pending.timer.can_move_to(deadline) { succeeds } else { fails Refusal.invalid }
  } else if @outboxes.has_fired(key) {
    fails Refusal.fired
  } else {
    fails Refusal.unknown
  }

  // **Moving.** Only that timer's deadline changes, and nothing does if it's refused.
  claim if fails { identical(self, old self) }
  claim if succeeds { @pending(key) == (old self).pending(key)?.moved_to(deadline) }
  claim every other: Key { other == key or @pending(other) == (old self).pending(other) }
  claim identical(@outboxes, old @outboxes) and identical(@ids_in_use, old @ids_in_use)

  pending = @schedule.pending.get(key) else {
    fail if @ids_in_use.has(key) { Refusal.fired } else { Refusal.unknown }
  }

  if pending.timer.repeat is some(repeat) and not repeat.fits(deadline) { fail Refusal.invalid }
  @schedule.move(key, deadline)
}

// Fires the timers that are due at `now`, as one batch for each owner. Returns those owners.
pub fn State.tick(edit self, now: Int) -> List<Text> {
  // **Never lost.** Each timer that's due goes into its owner's next batch, and the others stay.
  claim every key: Key {
    if (old @schedule).line_at(key, now) is some(line) {
      @pending(key) == line.rest()
        and result.has(key.owner)
        and @outboxes.last_batch(key.owner) is some(batch)
        and batch.lines.value.has(line)
    } else {
      @pending(key) == (old self).pending(key)
    }
  }

  // **Never early, and in order.** Each owner in the result gets one batch, and nobody else does.
  claim every owner: Text {
    if result.has(owner) {
      @outboxes.has_one_more_batch(old @outboxes, owner)
        and @outboxes.last_batch(owner) is some(batch)
        and is_in_firing_order(batch.lines.value)
        and has_distinct_keys(batch.lines.value)
        and every line in batch.lines.value {
          line.timer.key.owner == owner
            and line.timer.deadline <= now
            and (old @schedule).line_at(line.timer.key, now) == line
        }
    } else {
      @outboxes.is_same_for(old @outboxes, owner)
    }
  }

  // No batch is made for an owner that has nothing due.
  claim every owner in result {
    any key: Key {
      key.owner == owner and (old self).pending(key) is some(pending) and pending.is_due(now)
    }
  }

  claim identical(@ids_in_use, old @ids_in_use)

  @outboxes.add_batches(@schedule.take_due(now))
}

// Acknowledging a batch again does nothing, so a client can repeat an ACK whose reply was lost.
pub fn State.acknowledge(edit self, owner: Str, number: Int) {
  claim succeeds == (1 <= number <= (old self).last_number(owner))
  claim every other_owner: Text {
    every other: Int {
      if succeeds and other_owner == owner and other == number {
        @batch(owner, number) is none
      } else {
        @batch(other_owner, other) == (old self).batch(other_owner, other)
      }
    }
  }

  // Only the timers that were waiting for this batch change, and they only stop waiting.
  claim every key: Key {
    if has_key((old @outboxes).lines(owner, number), key) {
      @pending(key) == (old self).pending(key)?.resumed()
    } else {
      @pending(key) == (old self).pending(key)
    }
  }

  claim succeeds or fails Refusal.unknown
  claim every name: Text { @last_number(name) == (old self).last_number(name) }
  claim @counts_differ_by(old self, owner, -(old self).finished_count(owner, number))

  if not 1 <= number <= @outboxes.last_number(owner) { fail Refusal.unknown }
  batch = @outboxes.remove(owner, number) else return
  release(owner, batch.lines.value, edit @schedule, edit @ids_in_use)
}

// Lets the timers of an acknowledged batch go on to their next occurrences, or frees their ids.
fn release(owner: Str, lines: [Line], edit schedule: Schedule, edit ids: Ids) {
  proved require has_distinct_keys(lines) and every line in lines {
    line.timer.key.owner == owner
      and ids.has(line.timer.key)
      and if schedule.pending.has(line.timer.key) { line.timer.repeat is not none }
  }

  claim is_released(owner, lines, old schedule, schedule, old ids, ids)

  for at, line in lines {
    invariant is_released(owner, lines[..at], old schedule, schedule, old ids, ids)

    goes_on = line.timer.repeats() and schedule.resume(line.timer.key)
    if not goes_on { ids.remove(line.timer.key) }
  }
}

spec fn is_released(
  owner: Str,
  lines: [Line],
  before: Schedule,
  after: Schedule,
  ids_before: Ids,
  ids_after: Ids,
) -> Bool {
  (every key: Key {
    if has_key(lines, key) {
      after.pending.get(key) == before.pending.get(key)?.resumed()
        and after.pending.has(key) == before.pending.has(key)
        and ids_after.has(key) == before.pending.has(key)
    } else {
      after.pending.get(key) == before.pending.get(key)
        and ids_after.has(key) == ids_before.has(key)
    }
  })
    and every name: Text {
      ids_after.count(name)
        == ids_before.count(name)
          - if name == owner {
            lines.count(line => not before.pending.has(line.timer.key))
          } else {
            0
          }
    }
}

// These are an owner's unacknowledged batches that come after the number `after`. The only ones
// left out are those that come after a full page.
pub spec fn State.is_page(self, batches: [Batch], owner: Str, after: Int, limit: Int) -> Bool {
  is_one_page(batches, limit)
    and (every batch in batches {
      batch.number > after and @batch(owner, batch.number) == batch
    })
    and every number: Int {
      if number > after and @batch(owner, number) is some(batch) {
        batches.has(batch) or ends_before(batches, limit, number)
      }
    }
}

// Returns a page of an owner's unacknowledged batches that come after the number `after`.
pub fn State.batches_after(self, owner: Str, after: Int, limit: Size) -> List<Batch> {
  // No batch is handed out for sending once it has been acknowledged, or for another owner, and
  // none is skipped.
  claim @is_page(result, owner, after, limit)

  outbox = @outboxes.by_owner.get(owner) else return []
  outbox.page(after, limit)
}

// ## Snapshots

// How a snapshot holds both a line and a pending timer. The second is saved with no runs.
pub data SavedTimer {
  key: Key,
  deadline: Deadline,
  serial: Int,
  payload: Frozen<Text>,
  repeat: Frozen<Repeat>? = none,
  runs: Size = 0,
}

pub SavedTimer is Bytes

fn SavedTimer.new(take timer: Timer, runs: Size = 0) -> SavedTimer {
  Timer { key, deadline, serial, payload, repeat } = take timer
  SavedTimer { key, deadline, serial, payload, repeat, runs }
}

fn SavedTimer.timer(self) -> Timer {
  Timer { key: @key, deadline: @deadline, serial: @serial, payload: @payload, repeat: @repeat }
}

fn SavedTimer.line(self) -> Line { Line { timer: @timer(), runs: @runs } }

pub type Row =
  | pending(SavedTimer)                                   // It isn't waiting.
  | fired(batch: Int, timer: SavedTimer)                  // It's a line, and has no rest.
  | waiting(batch: Int, timer: SavedTimer)                // It's a line, and its rest is pending.
  | moved(batch: Int, timer: SavedTimer, next: Deadline)  // The same, but its rest has been moved.
  | last_batch(owner: Text, number: Int)

pub Row is Bytes

pub State is state_machine.InRows {
  Row = Row

  fn each_row(self, save: fn(take Row)) {
    claim State.save_rows.calls.size == 1

    _ = @save_rows(save)
  }

  fn restore(edit self, row: Row) {
    // A row adds what it says, and changes nothing else.
    claim every key: Key {
      @pending(key) == row.pending_after((old self).pending(key), key)
    }

    claim every owner: Text {
      @last_number(owner) == row.last_number_after((old self).last_number(owner), owner)
        and every number: Int {
          @outboxes.lines(owner, number)
            == (old @outboxes).lines(owner, number) + row.lines_for(owner, number)
        }
    }

    match row {
      :pending(saved) => {
        if saved.runs > 0 { panic("a waiting timer is saved with its batch") }
        if not @ids_in_use.add(saved.key) { panic("a snapshot has each timer once") }
        @schedule.store(Pending { timer: saved.timer() })
      }
      :fired(batch, saved) => {
        if not @ids_in_use.add(saved.key) { panic("a snapshot has each timer once") }
        @outboxes.restore_line(batch, saved.line())
      }
      :waiting(batch, saved) | :moved(batch, saved, _) => {
        line = saved.line()
        if line.runs == 0 { panic("a waiting timer's batch counts some of its runs") }
        rest = line.rest() else panic("a waiting timer has an occurrence left")
        if not @ids_in_use.add(saved.key) { panic("a snapshot has each timer once") }
        @outboxes.restore_line(batch, line)
        @schedule.store(if row is :moved(_, _, next) { rest.moved_to(next) } else { rest })
      }
      :last_batch(owner, number) => @outboxes.restore_last_number(owner, number)
    }
  }
}

// Passes a row to `save`. The rows all go through here, so that proofs know what has been saved.
fn save_row(take row: Row, save: fn(take Row), edit saved: ProofOnly<List<Row>>) {
  claim saved == old saved + [old row]

  saved = proof_only(saved + [row])
  save(row)
}

fn State.save_rows(self, save: fn(take Row)) -> ProofOnly<List<Row>> {
  // **A snapshot** says exactly what the State holds.
  claim @is_described_by(result)

  var saved: ProofOnly<List<Row>> = proof_only([])
  for entry in @schedule.pending.iter() {
    invariant every later in _rest.entries() { @pending(later.key) == later.value }
    invariant every key: Key {
      pending_in(saved, key) == @pending(key)
        or (pending_in(saved, key) is none
          and (@outboxes.has_fired(key) or any later in _rest.entries() { later.key == key }))
    }

    invariant every owner: Text { has_nothing_for(saved, owner) }

    if not entry.value.is_waiting {
      save_row(:pending(SavedTimer(entry.value.timer)), save, edit saved)
    }
  }

  for owner, outbox in @outboxes.by_owner {
    invariant @has_pending_in(saved)
    invariant every name: Text {
      if _rest.has(name) { has_nothing_for(saved, name) } else { @has_outbox_in(saved, name) }
    }

    @save_outbox(owner, outbox, save, edit saved)
  }

  saved
}

fn State.save_outbox(
  self,
  owner: Str,
  outbox: Outbox,
  save: fn(take Row),
  edit saved: ProofOnly<List<Row>>,
) {
  proved require @outboxes.by_owner.get(owner) is some(own) and identical(own, outbox)
  proved require has_nothing_for(saved, owner) and @has_pending_in(saved)
  claim @has_outbox_in(saved, owner) and differ_only_for(old saved, saved, owner)
  claim @has_pending_in(saved)

  save_row(:last_batch(owner, outbox.last_number), save, edit saved)
  batches = outbox.batches.iter()
  proof batches.is_ascending_when_valid()
  for entry in batches {
    invariant differ_only_for(old saved, saved, owner)
      and last_number_in(saved, owner) == outbox.last_number
    invariant @has_pending_in(saved)
    invariant every i in 0.._rest.entries().size {
      every j in 0..i { _rest.entries()[j].key < _rest.entries()[i].key }
    }

    invariant every later in _rest.entries() {
      outbox.batches.get(later.key) == later.value and fired_in(saved, owner, later.key).is_empty()
    }

    invariant every number: Int {
      fired_in(saved, owner, number) == @outboxes.lines(owner, number)
        or any later in _rest.entries() { later.key == number }
    }

    prove @outboxes.lines(owner, entry.key) == entry.value.lines.value
    @save_batch(owner, entry.value, save, edit saved)
  }
}

fn State.save_batch(
  self,
  owner: Str,
  batch: Batch,
  save: fn(take Row),
  edit saved: ProofOnly<List<Row>>,
) {
  proved require batch.lines.value == @outboxes.lines(owner, batch.number)
  proved require @has_pending_in(saved)
  proved require batch.number <= last_number_in(saved, owner)
  claim has_gained(old saved, saved, owner, batch.number, batch.lines.value)
  claim @has_pending_in(saved)

  for at, line in batch.lines.value {
    invariant has_gained(old saved, saved, owner, batch.number, batch.lines.value[..at])
    invariant @has_pending_in(saved)

    timer = SavedTimer(line.timer, line.runs)
    if line.timer.repeats() and @schedule.pending.get(line.timer.key) is some(rest) {
      row: Row = if line.rest()?.timer.deadline == rest.timer.deadline {
        :waiting(batch.number, timer)
      } else {
        :moved(batch.number, timer, rest.timer.deadline)
      }

      save_row(row, save, edit saved)
    } else {
      save_row(:fired(batch.number, timer), save, edit saved)
    }
  }
}
