// The unacknowledged batches of all clients.
import ./outbox { Batch, Outbox }
import ./timer { Key, Line, has_key, has_distinct_keys, is_in_firing_order }

pub type Outboxes { pub readonly by_owner: Map<Text, Outbox> = Map() }
  // A batch holds only its owner's timers, each of them once.
  claim every owner: Text {
    every number: Int {
      has_distinct_keys(lines_in(@by_owner, owner, number))
        and every line in lines_in(@by_owner, owner, number) { line.timer.key.owner == owner }
    }
  }
  // No timer is in two batches.
  claim every key: Key {
    every number: Int {
      every other: Int {
        number == other
          or not has_key(lines_in(@by_owner, key.owner, number), key)
          or not has_key(lines_in(@by_owner, key.owner, other), key)
      }
    }
  }

spec fn batch_in(by_owner: Map<Text, Outbox>, owner: Str, number: Int) -> Batch? {
  if not Int.min_value() <= number <= Int.max_value() { return none }
  (try by_owner.get(owner)).batches.get(number)
}

spec fn lines_in(by_owner: Map<Text, Outbox>, owner: Str, number: Int) -> [Line] {
  if batch_in(by_owner, owner, number) is some(batch) { batch.lines.value } else { [] }
}

pub spec fn Outboxes.batch(self, owner: Str, number: Int) -> Batch? {
  batch_in(@by_owner, owner, number)
}

// A batch's lines. The list is empty if there's no such batch.
pub spec fn Outboxes.lines(self, owner: Str, number: Int) -> [Line] {
  lines_in(@by_owner, owner, number)
}

pub spec fn Outboxes.last_batch(self, owner: Str) -> Batch? { @batch(owner, @last_number(owner)) }

pub spec fn Outboxes.has_fired(self, key: Key) -> Bool {
  any number: Int { has_key(@lines(key.owner, number), key) }
}

pub spec fn Outboxes.has_one_more_batch(self, before: Outboxes, owner: Str) -> Bool {
  @last_number(owner) == before.last_number(owner) + 1 and every number: Int {
    number == @last_number(owner) or @batch(owner, number) == before.batch(owner, number)
  }
}

pub spec fn Outboxes.is_same_for(self, before: Outboxes, owner: Str) -> Bool {
  identical(@by_owner.get(owner), before.by_owner.get(owner))
}

pub fn Outboxes.new() -> Outboxes { Outboxes {} }

// Returns the number of an owner's latest batch, even if that's been removed, or else 0.
pub fn Outboxes.last_number(self, owner: Str) -> Int { @by_owner.get(owner)?.last_number else 0 }

fn Outboxes.add(edit self, owner: Str, take lines: List<Line>) {
  proved require has_distinct_keys(lines) and not lines.is_empty()
  proved require every line in lines {
    line.timer.key.owner == owner and not @has_fired(line.timer.key)
  }

  claim @has_one_more_batch(old self, owner)
  claim @last_batch(owner) is some(batch) and batch.lines.value == old lines
  claim every other: Text { other == owner or @is_same_for(old self, other) }
  claim every key: Key {
    @has_fired(key) == ((old self).has_fired(key) or has_key(old lines, key))
  }

  @by_owner.get_or_insert(owner, Outbox()).add(lines)
}

// Makes one batch for each owner of these lines, and returns those owners.
pub fn Outboxes.add_batches(edit self, take due: List<Line>) -> List<Text> {
  proved require is_in_firing_order(due) and has_distinct_keys(due)
  proved require every line in due { not @has_fired(line.timer.key) }
  claim every line in old due {
    result.has(line.timer.key.owner)
      and @last_batch(line.timer.key.owner) is some(batch)
      and batch.lines.value.has(line)
  }

  claim every owner: Text {
    if result.has(owner) {
      @has_one_more_batch(old self, owner)
        and @last_batch(owner) is some(batch)
        and is_in_firing_order(batch.lines.value)
        and has_distinct_keys(batch.lines.value)
        and every line in batch.lines.value {
          line.timer.key.owner == owner and (old due).has(line)
        }
    } else {
      @is_same_for(old self, owner)
    }
  }

  claim every owner in result {
    any line in old due { line.timer.key.owner == owner }
  }

  claim every key: Key {
    @has_fired(key) == ((old self).has_fired(key) or has_key(old due, key))
  }

  groups = group_by_owner(due)
  prove every owner, group in groups {
    group[0].timer.key.owner == owner and (old due).has(group[0])
  }

  owners = groups.keys()
  @add_groups(groups)
  owners
}

fn Outboxes.add_groups(edit self, take groups: Map<Text, List<Line>>) {
  proved require every owner, group in groups {
    has_distinct_keys(group) and not group.is_empty() and every line in group {
      line.timer.key.owner == owner and not @has_fired(line.timer.key)
    }
  }

  claim every owner: Text {
    if (old groups).get(owner) is some(lines) {
      @has_one_more_batch(old self, owner)
        and @last_batch(owner) is some(batch)
        and batch.lines.value == lines
    } else {
      @is_same_for(old self, owner)
    }
  }

  claim every key: Key {
    @has_fired(key)
      == ((old self).has_fired(key)
        or ((old groups).get(key.owner) is some(group) and has_key(group, key)))
  }

  owners = groups.keys()
  for at, owner in owners {
    invariant every name: Text {
      owners[..at].has(name) or groups.get(name) == (old groups).get(name)
    }

    invariant every name: Text {
      if (old groups).get(name) is some(group) and owners[..at].has(name) {
        @has_one_more_batch(old self, name)
          and @last_batch(name) is some(batch)
          and batch.lines.value == group
      } else {
        @is_same_for(old self, name)
      }
    }

    invariant every key: Key {
      @has_fired(key)
        == ((old self).has_fired(key)
          or (owners[..at].has(key.owner)
            and (old groups).get(key.owner) is some(group)
            and has_key(group, key)))
    }

    lines = groups.swap_remove(owner) else panic("each owner has a group")
    @add(owner, lines)
  }
}

// The lines are moved, where `group_by` would copy them. After an outage they may all be due at
// once, and there may be no room for a copy.
fn group_by_owner(take lines: List<Line>) -> Map<Text, List<Line>> {
  proved require is_in_firing_order(lines) and has_distinct_keys(lines)
  claim every line in old lines {
    result.get(line.timer.key.owner) is some(group) and group.has(line)
  }

  claim every owner, group in result {
    not group.is_empty()
      and is_in_firing_order(group)
      and has_distinct_keys(group)
      and every line in group { line.timer.key.owner == owner and (old lines).has(line) }
  }

  var groups = Map<Text, List<Line>>()
  for at, line in take lines {
    invariant every done in (old lines)[..at] {
      groups.get(done.timer.key.owner) is some(group) and group.has(done)
    }

    invariant every owner, group in groups {
      not group.is_empty()
        and is_in_firing_order(group)
        and has_distinct_keys(group)
        and every done in group {
          done.timer.key.owner == owner and (old lines)[..at].has(done)
        }
    }

    edit group = groups.get_or_insert(line.timer.key.owner, [])
    group.push(line)
  }

  groups
}

// Returns the batch, unless it was removed before or never made.
pub fn Outboxes.remove(edit self, owner: Str, number: Int) -> Batch? {
  claim result == (old self).batch(owner, number) and @batch(owner, number) is none
  claim every name: Text {
    @last_number(name) == (old self).last_number(name) and every other: Int {
      (name == owner and other == number) or @batch(name, other) == (old self).batch(name, other)
    }
  }

  claim every key: Key {
    @has_fired(key)
      == ((old self).has_fired(key) and not has_key((old self).lines(owner, number), key))
  }

  edit outbox = @by_owner.get(owner) else return none
  outbox.remove(number)
}

// ## Loading a snapshot

pub fn Outboxes.restore_last_number(edit self, owner: Str, number: Int) {
  claim every key: Key { @has_fired(key) == (old self).has_fired(key) }
  claim @last_number(owner) == max((old self).last_number(owner), number)
  claim every name: Text {
    (name == owner or @is_same_for(old self, name))
      and every other: Int { @lines(name, other) == (old self).lines(name, other) }
  }

  @by_owner.get_or_insert(owner, Outbox()).restore_last_number(number)
}

// Adds a line to the end of a batch.
pub fn Outboxes.restore_line(edit self, number: Int, take line: Line) {
  proved require not @has_fired(line.timer.key)
  spec key = (old line).timer.key
  claim @last_number(key.owner) == max((old self).last_number(key.owner), number)
  claim @lines(key.owner, number) == (old self).lines(key.owner, number) + [old line]
  claim every other: Int {
    other == number or @lines(key.owner, other) == (old self).lines(key.owner, other)
  }

  claim every name: Text { name == key.owner or @is_same_for(old self, name) }
  claim every other: Key {
    @has_fired(other) == ((old self).has_fired(other) or other == key)
  }

  edit outbox = @by_owner.get_or_insert(line.timer.key.owner, Outbox())
  outbox.restore_line(number, line)
}
