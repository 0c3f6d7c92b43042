// The order in which names are listed, where T2 comes before T10.

// Returns a key that sorts by text, except that a longer run of digits comes after a shorter one.
// Different names have different keys.
internal fn key(name: Str) -> List<u8> {
  var sort_key = List<u8>()
  for run in name.bytes.chunks_by(byte => byte.is_digit()) {
    if run[0].is_digit() {
      sort_key.push('0')
      sort_key.put_be64(u64(run.size))
    }

    sort_key.extend(run)
  }

  sort_key
}

// This works out each item's key once, and not at every comparison.
internal fn sorted<T: Copy, K: Ordered + Owned>(items: [T], key_of: fn(T) -> K) -> List<T> {
  claim is_permutation(result, items)

  var keyed = List.filled_by(items.size, index => (key_of(items[index]), index))
  spec unsorted = keyed
  keyed.sort()
  prove identical(unsorted.map(((_, index)) => items[index]), items)
  proof permutation_map(keyed, unsorted, ((_, index)) => items[index])
  keyed.map(((_, index)) => items[index])
}

test "numbers in names are ordered by value" {
  names: List<Text> = ["T10", "b", "10", "T2-10", "T2", "9", "T2-9", "a"]
  expect sorted(names, name => key(name)) == ["9", "10", "T2", "T2-9", "T2-10", "T10", "a", "b"]
}
