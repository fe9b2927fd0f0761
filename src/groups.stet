// The program never looks at draws one by one. It adds up groups of them, and this is why that
// gives the same total. None of this runs.

// So many things that have the same key, and are each worth `value`.
pub spec data Group<K> { key: K, size: Int, value: Int }

pub spec fn size_of<K: Equal>(groups: [Group<K>], key: K) -> Int {
  groups.sum(group => if group.key == key { group.size } else { 0 })
}

pub spec fn worth<K: Equal>(groups: [Group<K>]) -> Int {
  groups.sum(group => group.size * group.value)
}

// Two ways of grouping the same things are worth the same.
pub proof fn regrouping<K: Equal>(a: [Group<K>], b: [Group<K>]) {
  require every x in a { x.size > 0 and size_of(a, x.key) == size_of(b, x.key) }
  require every y in b { y.size > 0 and size_of(a, y.key) == size_of(b, y.key) }
  require every x in a {
    every y in b {
      if x.key == y.key { x.value == y.value }
    }
  }

  decreases a.size
  claim worth(a) == worth(b)

  if a.first() is some(x) {
    key_is_used(a, x.key)
    key_is_used(b, x.key)
    if b.first_where(y => y.key == x.key) is some(y) {
      one_key_apart(a, x.key, y.value)
      one_key_apart(b, x.key, x.value)
      (other_a, other_b) = (without(a, x.key), without(b, x.key))
      prove every z in other_a { size_of(other_a, z.key) == size_of(other_b, z.key) } by {
        other_keys_are_kept(a, x.key, z.key)
        other_keys_are_kept(b, x.key, z.key)
      }

      prove every z in other_b { size_of(other_a, z.key) == size_of(other_b, z.key) } by {
        other_keys_are_kept(a, x.key, z.key)
        other_keys_are_kept(b, x.key, z.key)
      }

      regrouping(other_a, other_b)
    }
  }
}

pub proof fn key_is_used<K: Equal>(groups: [Group<K>], key: K) {
  require every group in groups { group.size > 0 }
  claim size_of(groups, key) >= 0
  claim (size_of(groups, key) > 0) == groups.any(group => group.key == key)
}

spec fn without<K: Equal>(groups: [Group<K>], key: K) -> [Group<K>] {
  groups.filter(group => group.key != key)
}

proof fn one_key_apart<K: Equal>(groups: [Group<K>], key: K, value: Int) {
  require every group in groups {
    if group.key == key { group.value == value }
  }

  claim worth(groups) == worth(without(groups, key)) + size_of(groups, key) * value
}

proof fn other_keys_are_kept<K: Equal>(groups: [Group<K>], gone: K, key: K) {
  require key != gone
  claim size_of(without(groups, gone), key) == size_of(groups, key)
}
