// Proves that what a client is answered depends only on its own timers and batches. `apply` claims
// that no other client's command changes those. The server runs none of this.
//
// It says nothing of how long an answer takes, or of the memory and the disk that clients share.
part of engine

// The client whose command this is. A tick is nobody's.
pub spec fn sender_of(command: Command) -> Text? {
  match command {
    :set(key, _, _, _) | :repeat(key, _, _, _, _) | :move(key, _) | :cancel(key) => key.owner
    :acknowledge(owner, _) => owner
    :tick(_) => none
  }
}

// The two States hold the same for this owner, whatever they hold for others.
spec fn agree_for(a: State, b: State, owner: Str) -> Bool {
  a.timer_count(owner) == b.timer_count(owner)
    and a.last_number(owner) == b.last_number(owner)
    and (every number: Int { a.batch(owner, number) == b.batch(owner, number) })
    and every key: Key { key.owner != owner or a.pending(key) == b.pending(key) }
}

// `apply` claims that it refuses a command just as `refusal_for` says.
pub proof fn refusals_reveal_nothing(a: State, b: State, command: Command) {
  require sender_of(command) is some(owner) and agree_for(a, b, owner)
  claim refusal_for(a, command) == refusal_for(b, command)
}

// `answer` claims that it gives such pages, and these two say that there's only one to give.
pub proof fn lists_reveal_nothing(
  a: State,
  b: State,
  owner: Text,
  after: Text,
  ours: [Timer],
  theirs: [Timer],
) {
  require agree_for(a, b, owner)
  require a.schedule.is_page(ours, owner, after, page_size)
  require b.schedule.is_page(theirs, owner, after, page_size)
  claim ours == theirs

  lists_start_alike(a, b, owner, after, ours, theirs, min(ours.size, theirs.size))
  if ours.size < theirs.size {
    prove a.pending(theirs[ours.size].key)?.timer == theirs[ours.size]
  }

  if theirs.size < ours.size {
    prove b.pending(ours[theirs.size].key)?.timer == ours[theirs.size]
  }
}

pub proof fn batches_reveal_nothing(
  a: State,
  b: State,
  owner: Text,
  after: Int,
  ours: [Batch],
  theirs: [Batch],
) {
  require agree_for(a, b, owner)
  require a.is_page(ours, owner, after, page_size) and b.is_page(theirs, owner, after, page_size)
  claim ours == theirs

  batches_start_alike(a, b, owner, after, ours, theirs, min(ours.size, theirs.size))
  if ours.size < theirs.size {
    prove theirs[..ours.size] == ours
      and a.batch(owner, theirs[ours.size].number) == theirs[ours.size]
  }

  if theirs.size < ours.size {
    prove ours[..theirs.size] == theirs
      and b.batch(owner, ours[theirs.size].number) == ours[theirs.size]
  }
}

// If two pages first differed at some place, one would have skipped the other's item there.
proof fn lists_start_alike(
  a: State,
  b: State,
  owner: Text,
  after: Text,
  ours: [Timer],
  theirs: [Timer],
  count: Int,
) {
  require agree_for(a, b, owner) and 0 <= count <= min(ours.size, theirs.size)
  require a.schedule.is_page(ours, owner, after, page_size)
  require b.schedule.is_page(theirs, owner, after, page_size)
  claim every i in 0..count { ours[i] == theirs[i] }

  if count > 0 {
    last = count - 1
    lists_start_alike(a, b, owner, after, ours, theirs, last)
    prove b.pending(ours[last].key)?.timer == ours[last]
      and a.pending(theirs[last].key)?.timer == theirs[last]
  }
}

proof fn batches_start_alike(
  a: State,
  b: State,
  owner: Text,
  after: Int,
  ours: [Batch],
  theirs: [Batch],
  count: Int,
) {
  require agree_for(a, b, owner) and 0 <= count <= min(ours.size, theirs.size)
  require a.is_page(ours, owner, after, page_size) and b.is_page(theirs, owner, after, page_size)
  claim every i in 0..count { ours[i] == theirs[i] }

  if count > 0 {
    last = count - 1
    batches_start_alike(a, b, owner, after, ours, theirs, last)
    prove b.batch(owner, ours[last].number) == ours[last]
      and a.batch(owner, theirs[last].number) == theirs[last]

    // Neither page can have skipped the other's batch.
    prove not ours[last].number < theirs[last].number
    prove not theirs[last].number < ours[last].number
  }
}
