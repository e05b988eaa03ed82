// The driver's list of results, while a sweep is filling it.

import ./pieces { Count }

pub port Places<Result: Plain> {
  // Swaps `list` with the one that's here, so that neither is copied.
  exchange(edit list: List<Result>)

  // Stores the results of a run of items, which begins at `first`.
  store(first: Count, results: [Result])
}

pub locked type LockedPlaces<Result: Plain> { pub readonly list: List<Result> = [] }

pub fn LockedPlaces.new() -> LockedPlaces<Result> { LockedPlaces {} }

pub LockedPlaces<Result> is Places<Result> {
  internal fn exchange(edit self, edit list: List<Result>) {
    claim never allocates
    claim identical(@list, old list) and identical(list, old @list)

    swap(edit @list, edit list)
  }

  internal fn store(edit self, first: Count, results: [Result]) {
    claim never allocates
    claim @list.size == old @list.size and first + results.size <= @list.size
    claim every item, stored in @list {
      identical(stored, results.get(item - first) else (old @list)[item])
    }

    @list[first..first + results.size].copy_from(results)
  }
}
