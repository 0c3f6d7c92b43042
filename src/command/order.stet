// The order in which names are listed, where T2 comes before T10.

// Returns a key that sorts by text, except that a longer run of digits comes after a shorter one.
// Different names have different keys.
internal fn key(name: Str) -> List<u8> {
  var sort_key = List<u8>()
  for run in name.bytes.chunks_by(byte => byte.is_digit()) {
    if run[0].is_digit() {
      sort_key.push('0')
      sort_key.put_be64(u64(run.size))
    }

    sort_key.extend(run)
  }

  sort_key
}

// This works out each item's key once, and not at every comparison.
internal fn sorted<T: Copy, K: Ordered + Owned>(items: [T], key_of: fn(T) -> K) -> List<T> {
  claim is_permutation(result, items)

  pick_in_order(items, List.filled_by(items.size, index => (key_of(items[index]), index)))
}

// This is apart from `sorted` so that its proof doesn't have to look at how keys are made.
fn pick_in_order<T: Copy, K: Ordered + Owned>(items: [T], take keyed: List<(K, Int)>) -> List<T> {
  proved require keyed.size == items.size and every index, entry in keyed { entry.1 == index }
  claim is_permutation(result, items)

  keyed.sort()
  prove identical((old keyed).map(((_, index)) => items[index]), items)
  proof permutation_map(keyed, old keyed, ((_, index)) => items[index])
  keyed.map(((_, index)) => items[index])
}

test "numbers in names are ordered by value" {
  names: List<Text> = ["T10", "b", "10", "T2-10", "T2", "9", "T2-9", "a"]
  expect sorted(names, name => key(name)) == ["9", "10", "T2", "T2-9", "T2-10", "T10", "a", "b"]
}
