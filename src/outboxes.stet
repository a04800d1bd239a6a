// The unacknowledged batches of all clients.
import ./outbox { Batch, Outbox }
import ./timer { Key, Timer, has_key, has_no_repeats, is_in_firing_order }

pub type Outboxes { pub readonly by_owner: Map<Text, Outbox> = Map() }
  // A batch holds only its owner's timers, each of them once.
  claim every owner: Text {
    every number: Int {
      has_no_repeats(timers_in(@by_owner, owner, number))
        and every timer in timers_in(@by_owner, owner, number) { timer.key.owner == owner }
    }
  }
  // No timer is in two batches.
  claim every key: Key {
    every number: Int {
      every other: Int {
        number == other
          or not has_key(timers_in(@by_owner, key.owner, number), key)
          or not has_key(timers_in(@by_owner, key.owner, other), key)
      }
    }
  }

spec fn batch_in(by_owner: Map<Text, Outbox>, owner: Str, number: Int) -> Batch? {
  if not Int.min_value() <= number <= Int.max_value() { return none }
  (try by_owner.get(owner)).batches.get(number)
}

spec fn timers_in(by_owner: Map<Text, Outbox>, owner: Str, number: Int) -> [Timer] {
  if batch_in(by_owner, owner, number) is some(batch) { batch.timers.value } else { [] }
}

pub spec fn Outboxes.batch(self, owner: Str, number: Int) -> Batch? {
  batch_in(@by_owner, owner, number)
}

// A batch's timers. The list is empty if there's no such batch.
pub spec fn Outboxes.timers(self, owner: Str, number: Int) -> [Timer] {
  timers_in(@by_owner, owner, number)
}

pub spec fn Outboxes.last_batch(self, owner: Str) -> Batch? { @batch(owner, @last_number(owner)) }

pub spec fn Outboxes.has_fired(self, key: Key) -> Bool {
  any number: Int { has_key(@timers(key.owner, number), key) }
}

pub spec fn Outboxes.has_one_more_batch(self, before: Outboxes, owner: Str) -> Bool {
  @last_number(owner) == before.last_number(owner) + 1 and every number: Int {
    number == @last_number(owner) or @batch(owner, number) == before.batch(owner, number)
  }
}

pub spec fn Outboxes.is_same_for(self, before: Outboxes, owner: Str) -> Bool {
  identical(@by_owner.get(owner), before.by_owner.get(owner))
}

pub fn Outboxes.new() -> Outboxes { Outboxes {} }

// Returns the number of an owner's latest batch, even if that's been removed, or else 0.
pub fn Outboxes.last_number(self, owner: Str) -> Int { @by_owner.get(owner)?.last_number else 0 }

fn Outboxes.add(edit self, owner: Str, take timers: List<Timer>) {
  proved require has_no_repeats(timers) and not timers.is_empty()
  proved require every timer in timers { timer.key.owner == owner and not @has_fired(timer.key) }
  claim @has_one_more_batch(old self, owner)
  claim @last_batch(owner) is some(batch) and batch.timers.value == old timers
  claim every other: Text { other == owner or @is_same_for(old self, other) }
  claim every key: Key {
    @has_fired(key) == ((old self).has_fired(key) or has_key(old timers, key))
  }

  @by_owner.get_or_insert(owner, Outbox()).add(timers)
}

// Makes one batch for each owner of these timers, and returns those owners.
pub fn Outboxes.add_batches(edit self, take due: List<Timer>) -> List<Text> {
  proved require is_in_firing_order(due) and has_no_repeats(due)
  proved require every timer in due { not @has_fired(timer.key) }
  claim every timer in old due {
    result.has(timer.key.owner)
      and @last_batch(timer.key.owner) is some(batch)
      and batch.timers.value.has(timer)
  }

  claim every owner: Text {
    if result.has(owner) {
      @has_one_more_batch(old self, owner)
        and @last_batch(owner) is some(batch)
        and is_in_firing_order(batch.timers.value)
        and has_no_repeats(batch.timers.value)
        and every timer in batch.timers.value { timer.key.owner == owner and (old due).has(timer) }
    } else {
      @is_same_for(old self, owner)
    }
  }

  claim every owner in result {
    any timer in old due { timer.key.owner == owner }
  }

  claim every key: Key {
    @has_fired(key) == ((old self).has_fired(key) or has_key(old due, key))
  }

  groups = group_by_owner(due)
  prove every owner, group in groups { group[0].key.owner == owner and (old due).has(group[0]) }
  owners = groups.keys()
  @add_groups(groups)
  owners
}

fn Outboxes.add_groups(edit self, take groups: Map<Text, List<Timer>>) {
  proved require every owner, group in groups {
    has_no_repeats(group)
      and not group.is_empty()
      and every timer in group { timer.key.owner == owner and not @has_fired(timer.key) }
  }

  claim every owner: Text {
    if (old groups).get(owner) is some(timers) {
      @has_one_more_batch(old self, owner)
        and @last_batch(owner) is some(batch)
        and batch.timers.value == timers
    } else {
      @is_same_for(old self, owner)
    }
  }

  claim every key: Key {
    @has_fired(key)
      == ((old self).has_fired(key)
        or ((old groups).get(key.owner) is some(group) and has_key(group, key)))
  }

  owners = groups.keys()
  for at, owner in owners {
    invariant every name: Text {
      owners[..at].has(name) or groups.get(name) == (old groups).get(name)
    }

    invariant every name: Text {
      if (old groups).get(name) is some(group) and owners[..at].has(name) {
        @has_one_more_batch(old self, name)
          and @last_batch(name) is some(batch)
          and batch.timers.value == group
      } else {
        @is_same_for(old self, name)
      }
    }

    invariant every key: Key {
      @has_fired(key)
        == ((old self).has_fired(key)
          or (owners[..at].has(key.owner)
            and (old groups).get(key.owner) is some(group)
            and has_key(group, key)))
    }

    timers = groups.swap_remove(owner) else panic("each owner has a group")
    @add(owner, timers)
  }
}

// The timers are moved, where `group_by` would copy them. After an outage they may all be due at
// once, and there may be no room for a copy.
fn group_by_owner(take timers: List<Timer>) -> Map<Text, List<Timer>> {
  proved require is_in_firing_order(timers) and has_no_repeats(timers)
  claim every timer in old timers {
    result.get(timer.key.owner) is some(group) and group.has(timer)
  }

  claim every owner, group in result {
    not group.is_empty()
      and is_in_firing_order(group)
      and has_no_repeats(group)
      and every timer in group { timer.key.owner == owner and (old timers).has(timer) }
  }

  var groups = Map<Text, List<Timer>>()
  for at, timer in take timers {
    invariant every done in (old timers)[..at] {
      groups.get(done.key.owner) is some(group) and group.has(done)
    }

    invariant every owner, group in groups {
      not group.is_empty()
        and is_in_firing_order(group)
        and has_no_repeats(group)
        and every done in group { done.key.owner == owner and (old timers)[..at].has(done) }
    }

    edit group = groups.get_or_insert(timer.key.owner, [])
    group.push(timer)
  }

  groups
}

// Returns the batch, unless it was removed before or never made.
pub fn Outboxes.remove(edit self, owner: Str, number: Int) -> Batch? {
  claim result == (old self).batch(owner, number) and @batch(owner, number) is none
  claim every name: Text {
    @last_number(name) == (old self).last_number(name) and every other: Int {
      (name == owner and other == number) or @batch(name, other) == (old self).batch(name, other)
    }
  }

  claim every key: Key {
    @has_fired(key)
      == ((old self).has_fired(key) and not has_key((old self).timers(owner, number), key))
  }

  edit outbox = @by_owner.get(owner) else return none
  outbox.remove(number)
}

// ## Loading a snapshot

pub fn Outboxes.restore_last_number(edit self, owner: Str, number: Int) {
  claim every key: Key { @has_fired(key) == (old self).has_fired(key) }
  claim @last_number(owner) == max((old self).last_number(owner), number)
  claim every name: Text {
    (name == owner or @is_same_for(old self, name))
      and every other: Int { @timers(name, other) == (old self).timers(name, other) }
  }

  @by_owner.get_or_insert(owner, Outbox()).restore_last_number(number)
}

// Adds a timer to the end of a batch.
pub fn Outboxes.restore_timer(edit self, number: Int, timer: Timer) {
  proved require not @has_fired(timer.key)
  claim @last_number(timer.key.owner) == max((old self).last_number(timer.key.owner), number)
  claim @timers(timer.key.owner, number) == (old self).timers(timer.key.owner, number) + [timer]
  claim every other: Int {
    other == number or @timers(timer.key.owner, other) == (old self).timers(timer.key.owner, other)
  }

  claim every name: Text { name == timer.key.owner or @is_same_for(old self, name) }
  claim every key: Key {
    @has_fired(key) == ((old self).has_fired(key) or key == timer.key)
  }

  @by_owner.get_or_insert(timer.key.owner, Outbox()).restore_timer(number, timer)
}
