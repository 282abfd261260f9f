// A sum over the numbers below `count` can be taken over just those that `items` list.
pub proof fn sum_of_listed<T: Exact>(items: [T], key: fn(T) -> Int, count: Int, f: fn(Int) -> Int) {
  require items.all_distinct(key), every item in items { 0 <= key(item) < count }
  claim items.sum(item => f(key(item)))
    == range_list(0, count).sum(at => if items.any(item => key(item) == at) { f(at) } else { 0 })

  if items.last() is some(last) {
    rest = items[..items.size - 1]
    sum_of_listed(rest, key, count, f)
    sum_differs_at(
      range_list(0, count),
      key(last),
      at => if items.any(item => key(item) == at) { f(at) } else { 0 },
      at => if rest.any(item => key(item) == at) { f(at) } else { 0 },
    )
  }
}
