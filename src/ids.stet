// A set of timers' keys, which can count each owner's.
import ./timer { Key }

// A Set keeps its room as it empties. `peak` is the most that it has held since it was last shrunk.
type OwnIds { ids: Set<Text> = Set(), peak: Size = 0 }

pub type Ids { by_owner: Map<Text, OwnIds> = Map() }

pub fn Ids.new() -> Ids { Ids {} }

pub fn Ids.has(self, key: Key) -> Bool {
  @by_owner.get(key.owner) is some(own) and own.ids.has(key.id)
}

pub fn Ids.count(self, owner: Str) -> Size { @by_owner.get(owner)?.ids.size else 0 }

// Returns false if the key was already there.
pub fn Ids.add(edit self, key: Key) -> Bool {
  claim result == not (old self).has(key)
  claim every other: Key { @has(other) == (other == key or (old self).has(other)) }
  claim every owner: Text {
    @count(owner) == (old self).count(owner) + if result and owner == key.owner { 1 } else { 0 }
  }

  edit own = @by_owner.get_or_insert(key.owner, OwnIds {})
  is_new = own.ids.add(key.id)
  own.peak = max(own.peak, own.ids.size)
  is_new
}

pub fn Ids.remove(edit self, key: Key) {
  claim every other: Key { @has(other) == (other != key and (old self).has(other)) }
  claim every owner: Text {
    @count(owner)
      == (old self).count(owner) - if (old self).has(key) and owner == key.owner { 1 } else { 0 }
  }

  edit own = @by_owner.get(key.owner) else return
  own.ids.swap_remove(key.id)
  if own.peak > 2 * own.ids.size {
    own.ids = moved_to_fit(replace(edit own.ids, Set()))
    own.peak = own.ids.size
  }
}

// After `shrink_to_fit`, a Set that was once large still takes about 64 KB, which adds up over many
// clients. The ids aren't copied, since memory may be short.
fn moved_to_fit(take ids: Set<Text>) -> Set<Text> {
  claim result.size == (old ids).size and every id: Text { result.has(id) == (old ids).has(id) }

  var fitted = Set<Text>()
  fitted.reserve(ids.size)
  for id in take ids.into_list() { fitted.put(id) }
  fitted
}

pub proof fn same_keys_give_same_count(a: Ids, b: Ids, owner: Text) {
  require every key: Key { a.has(key) == b.has(key) }
  claim a.count(owner) == b.count(owner)

  no_more_keys_give_no_higher_count(a, b, owner)
  no_more_keys_give_no_higher_count(b, a, owner)
}

proof fn no_more_keys_give_no_higher_count(a: Ids, b: Ids, owner: Text) {
  require every key: Key {
    if a.has(key) { b.has(key) }
  }

  claim a.count(owner) <= b.count(owner)

  if a.by_owner.get(owner) is some(ours) {
    prove every id in ours.ids { a.has(Key { owner, id }) and b.has(Key { owner, id }) }
  }
}
