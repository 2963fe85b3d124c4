// Splits a list into runs. An item joins the run before it if `continues(run, item)` says so.
pub fn runs<T: Copy + Owned>(items: [T], continues: fn([T], T) -> Bool) -> List<List<T>> {
  claim identical(result.flat_map(run => run), items)
  claim every run in result { run.size > 0 }

  var found = List<List<T>>(), start = 0
  for end in 1..=items.size {
    invariant identical(found.flat_map(run => run), items[..start])

    if end == items.size or not continues(items[start..end], items[end]) {
      found.push(items[start..end].list())
      start = end
    }
  }

  found
}

expect runs([1, 2, 4, 5, 6, 9], (run, n) => run.last() == n - 1).map(run => run.size) == [2, 3, 1]
