// Files ids under keys, with any number of ids for each key.

import ./action { Id, is_rising }

// A key is dropped with its last id, so that finished actions leave nothing behind.
pub type Index<K: Key + Copy + Owned> { groups: Map<K, Set<Id>> }
  claim every _, group in @groups { group.size > 0 }

pub fn Index.new() -> Index<K> {
  claim every key: K, id: Id { not result.has(key, id) }

  Index { groups: Map() }
}

pub fn Index.has(self, key: K, id: Id) -> Bool { @groups.get(key) is some(group) and group.has(id) }

pub fn Index.has_key(self, key: K) -> Bool {
  claim result == any id: Id { @has(key, id) }

  prove if @groups.get(key) is some(group) { @has(key, group.key_at(0)) }
  @groups.has(key)
}

pub fn Index.keys(self) -> List<K> {
  claim every key: K { result.has(key) == @has_key(key) }

  @groups.keys()
}

// Returns one of a key's ids, without looking at the rest.
pub fn Index.any_id(self, key: K) -> Id? {
  claim never panics

  group = try @groups.get(key)
  if group.is_empty() { panic("a key is dropped with its last id") }
  group.key_at(0)
}

pub fn Index.count(self, key: K) -> Size { @groups.get(key)?.size else 0 }

// Returns a key's ids in rising order.
pub fn Index.ids(self, key: K) -> List<Id> {
  claim every id: Id { result.has(id) == @has(key, id) }
  claim is_rising(result)

  group = @groups.get(key) else return []
  group.keys().sorted()
}

// The same for several keys. One that's repeated is only looked up once.
pub fn Index.ids_under_any(self, keys: [K]) -> List<Id> {
  claim every id: Id {
    result.has(id) == any key in keys { @has(key, id) }
  }

  claim is_rising(result)

  var found = Set<Id>()
  unique_keys = Set.of(keys).into_list()
  for done, key in unique_keys {
    invariant every id: Id {
      found.has(id) == any earlier in unique_keys[..done] { @has(earlier, id) }
    }

    found.extend(@ids(key))
  }

  found.keys().sorted()
}

pub fn Index.add(edit self, key: K, id: Id) {
  claim every k: K, i: Id {
    @has(k, i) == ((old self).has(k, i) or (k == key and i == id))
  }

  @groups.get_or_insert(key, Set()).add(id)
}

pub fn Index.remove(edit self, key: K, id: Id) {
  claim every k: K, i: Id {
    @has(k, i) == ((old self).has(k, i) and not (k == key and i == id))
  }

  edit group = @groups.get(key) else return
  group.swap_remove(id)
  if group.is_empty() { @groups.swap_remove(key) }
}

pub fn Index.add_all(edit self, keys: [K], id: Id) {
  claim every k: K, i: Id {
    @has(k, i) == ((old self).has(k, i) or (keys.has(k) and i == id))
  }

  for key in keys { @add(key, id) }
}

pub fn Index.remove_all(edit self, keys: [K], id: Id) {
  claim every k: K, i: Id {
    @has(k, i) == ((old self).has(k, i) and not (keys.has(k) and i == id))
  }

  for key in keys { @remove(key, id) }
}
