// Splits a list into runs. An item joins the run before it if `continues(run, item)` says so.
pub fn runs<T: Copy + Owned>(items: [T], continues: fn([T], T) -> Bool) -> List<List<T>> {
  claim identical(result.flat_map(run => run), items)
  claim every run in result { run.size > 0 }

  // A run goes on for as long as it may, and no longer.
  claim every run in result {
    every i in 1..run.size { continues(run[..i], run[i]) }
  }

  claim every i in 1..result.size { not continues(result[i - 1], result[i][0]) }

  var found = List<List<T>>(), start = 0
  for end in 1..=items.size {
    invariant identical(found.flat_map(run => run), items[..start])

    if end == items.size or not continues(items[start..end], items[end]) {
      found.push(items[start..end].list())
      start = end
    }
  }

  found
}

// True if each item comes before every later one.
pub spec fn is_ordered<T: Exact>(items: [T], before: fn(T, T) -> Bool) -> Bool {
  every later in 0..items.size {
    every earlier in 0..later { before(items[earlier], items[later]) }
  }
}

pub proof fn runs_keep_order<T: Exact>(found: [List<T>], before: fn(T, T) -> Bool) {
  require is_ordered(found.flat_map(run => run), before)
  require every run in found { run.size > 0 }
  claim every run in found { is_ordered(run, before) }
  claim every later in 0..found.size {
    every earlier in 0..later {
      before(found[earlier][found[earlier].size - 1], found[later][0])
    }
  }

  if found.size > 0 { runs_keep_order(found[..found.size - 1], before) }
}

expect runs([1, 2, 4, 5, 6, 9], (run, n) => run.last() == n - 1).map(run => run.size) == [2, 3, 1]
