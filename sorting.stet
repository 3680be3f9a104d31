// A sort whose order is proved, for a total's parts and for the lines that may be rounded up.

internal trait Ranked {
  // The code's order and the claims' order, which the sort's proof needs to agree.
  is_before(self, other: Self) -> Bool
  spec precedes(self, other: Self) -> Bool
}

// This sorts twice. `sort_with` does the work, but the prover can't show that it sorts by a
// comparison of big numbers. So the proof rests on the insertion sort that follows, which takes
// just one comparison for each item that's already in its place.
internal fn sort_provably<T: Ranked + Owned>(take items: List<T>) -> List<T> {
  proved require is_strict_weak_order(items, (a, b) => a.precedes(b))

  claim is_permutation(result, old items)
  claim result.sorted((a, b) => a.precedes(b))

  items.sort_with((a, b) => a.is_before(b))

  spec proposed = items
  var ranked = List<T>()
  for done, item in take items {
    invariant ranked.sorted((a, b) => a.precedes(b)) and is_permutation(ranked, proposed[..done])

    var at = ranked.size
    while at > 0 and item.is_before(ranked[at - 1]) { at -= 1 }

    ranked.insert(at, item)
  }

  ranked
}
