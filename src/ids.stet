// A set of timers' keys, which can count each owner's.
import ./timer { Key }

pub type Ids { by_owner: Map<Text, Set<Text>> = Map() }

pub fn Ids.new() -> Ids { Ids {} }

pub fn Ids.has(self, key: Key) -> Bool { @by_owner.get(key.owner) is some(ids) and ids.has(key.id) }

pub fn Ids.count(self, owner: Str) -> Size { @by_owner.get(owner)?.size else 0 }

// Returns false if the key was already there.
pub fn Ids.add(edit self, key: Key) -> Bool {
  claim result == not (old self).has(key)
  claim every other: Key { @has(other) == (other == key or (old self).has(other)) }
  claim every owner: Text {
    @count(owner) == (old self).count(owner) + if result and owner == key.owner { 1 } else { 0 }
  }

  @by_owner.get_or_insert(key.owner, Set()).add(key.id)
}

pub fn Ids.remove(edit self, key: Key) {
  claim every other: Key { @has(other) == (other != key and (old self).has(other)) }
  claim every owner: Text {
    @count(owner)
      == (old self).count(owner) - if (old self).has(key) and owner == key.owner { 1 } else { 0 }
  }

  if edit @by_owner.get(key.owner) is some(ids) { ids.swap_remove(key.id) }
}

pub proof fn same_keys_give_same_count(a: Ids, b: Ids, owner: Text) {
  require every key: Key { a.has(key) == b.has(key) }
  claim a.count(owner) == b.count(owner)

  no_more_keys_give_no_higher_count(a, b, owner)
  no_more_keys_give_no_higher_count(b, a, owner)
}

proof fn no_more_keys_give_no_higher_count(a: Ids, b: Ids, owner: Text) {
  require every key: Key {
    if a.has(key) { b.has(key) }
  }

  claim a.count(owner) <= b.count(owner)

  if a.by_owner.get(owner) is some(ours) {
    prove every id in ours { a.has(Key { owner, id }) and b.has(Key { owner, id }) }
  }
}
