// Lemmas about two lists that are alike item by item, and stay so when the same is done to both.

pub spec fn are_alike<T: Exact>(xs: [T], ys: [T], alike: fn(T, T) -> Bool) -> Bool {
  xs.size == ys.size and every i in 0..xs.size { alike(xs[i], ys[i]) }
}

pub spec fn both_or_neither<T: Exact>(x: T?, y: T?, alike: fn(T, T) -> Bool) -> Bool {
  match (x, y) {
    (some(one), some(other)) => alike(one, other)
    (none, none) => true
    else => false
  }
}

pub proof fn after_filter_map<T: Exact, U: Exact>(
  xs: [T],
  f: fn(T) -> U?,
  ys: [T],
  g: fn(T) -> U?,
  alike: fn(U, U) -> Bool,
) {
  require xs.size == ys.size, every i in 0..xs.size { both_or_neither(f(xs[i]), g(ys[i]), alike) }
  claim are_alike(xs.filter_map(f), ys.filter_map(g), alike)
  decreases xs.size

  if xs.size > 0 {
    after_filter_map(xs[..xs.size - 1], f, ys[..ys.size - 1], g, alike)
  }
}

pub proof fn after_filter<T: Exact>(
  xs: [T],
  f: fn(T) -> Bool,
  ys: [T],
  g: fn(T) -> Bool,
  alike: fn(T, T) -> Bool,
) {
  require are_alike(xs, ys, alike), every i in 0..xs.size { f(xs[i]) == g(ys[i]) }
  claim are_alike(xs.filter(f), ys.filter(g), alike)
  decreases xs.size

  if xs.size > 0 {
    after_filter(xs[..xs.size - 1], f, ys[..ys.size - 1], g, alike)
  }
}

pub proof fn after_flat_map<T: Exact, U: Exact>(
  xs: [T],
  f: fn(T) -> List<U>,
  ys: [T],
  g: fn(T) -> List<U>,
  alike: fn(U, U) -> Bool,
) {
  require xs.size == ys.size, every i in 0..xs.size { are_alike(f(xs[i]), g(ys[i]), alike) }
  claim are_alike(xs.flat_map(f), ys.flat_map(g), alike)
  decreases xs.size

  if xs.size > 0 {
    n = xs.size - 1
    after_flat_map(xs[..n], f, ys[..n], g, alike)
  }
}

// Two lists in strict order line up if each item has its like in the other.
pub proof fn when_sorted<T: Exact>(
  xs: [T],
  ys: [T],
  before: fn(T, T) -> Bool,
  alike: fn(T, T) -> Bool,
) {
  require xs.strictly_sorted(before), ys.strictly_sorted(before)
  require every x in xs {
    any y in ys { alike(x, y) }
  }

  require every y in ys {
    any x in xs { alike(x, y) }
  }

  require every a in xs {
    every b in xs {
      every c in ys {
        every d in ys {
          if alike(a, c) and alike(b, d) { before(a, b) == before(c, d) }
        }
      }
    }
  }

  claim are_alike(xs, ys, alike)
  decreases xs.size

  if xs.size > 0 and ys.size > 0 {
    (n, m) = (xs.size - 1, ys.size - 1)

    when_sorted(xs[..n], ys[..m], before, alike)
  }
}

// Returns the indexes of the first `count` items, in the order in which a stable sort leaves them.
spec fn stable_order<T: Exact>(xs: [T], count: Int, before: fn(T, T) -> Bool) -> [Int] {
  require 0 <= count <= xs.size
  claim result.size == count and every i in result { 0 <= i < count }
  claim every i in 0..count { result.count_of(i) == 1 }
  decreases count

  if count == 0 { return [] }
  earlier = stable_order(xs, count - 1, before)
  at = earlier.find_where(i => before(xs[count - 1], xs[i])) else earlier.size
  prove earlier == earlier[..at] + earlier[at..]
  earlier[..at] + [count - 1] + earlier[at..]
}

spec fn is_stable<T: Exact>(order: [Int], xs: [T], before: fn(T, T) -> Bool) -> Bool {
  (every i in order { 0 <= i < xs.size }) and every j in 0..order.size {
    every i in 0..j {
      not before(xs[order[j]], xs[order[i]])
        and (order[i] < order[j] or before(xs[order[i]], xs[order[j]]))
    }
  }
}

proof fn order_is_stable<T: Exact>(xs: [T], count: Int, before: fn(T, T) -> Bool) {
  require 0 <= count <= xs.size, is_strict_weak_order(xs, before)
  claim is_stable(stable_order(xs, count, before), xs, before)
  decreases count

  if count > 0 {
    order_is_stable(xs, count - 1, before)
    earlier = stable_order(xs, count - 1, before)
    at = earlier.find_where(i => before(xs[count - 1], xs[i])) else earlier.size
    prove every i in at..earlier.size {
      before(xs[count - 1], xs[earlier[i]]) and not before(xs[earlier[i]], xs[count - 1])
    }
  }
}

pub spec fn is_sort_of<T: Exact>(sorted: [T], xs: [T], before: fn(T, T) -> Bool) -> Bool {
  sorted.sorted(before) and keeps_ties(sorted, xs, before)
}

proof fn sort_follows_order<T: Exact>(
  sorted: [T],
  xs: [T],
  order: [Int],
  before: fn(T, T) -> Bool,
) {
  require is_sort_of(sorted, xs, before), is_stable(order, xs, before)
  require order.size == xs.size, every i in 0..xs.size { order.count_of(i) == 1 }
  claim sorted.size == xs.size and every i in 0..xs.size { identical(sorted[i], xs[order[i]]) }

  gathered = order.map(i => xs[i])
  keeps_ties_by_indexes(gathered, xs, order, before)
  stable_sorts_agree(sorted, gathered, xs, before)
}

pub proof fn after_sorting<T: Exact>(
  xs: [T],
  sorted_xs: [T],
  ys: [T],
  sorted_ys: [T],
  before: fn(T, T) -> Bool,
  alike: fn(T, T) -> Bool,
) {
  require are_alike(xs, ys, alike), is_strict_weak_order(xs, before)
  require is_sort_of(sorted_xs, xs, before), is_sort_of(sorted_ys, ys, before)
  require every i in 0..xs.size {
    every j in 0..xs.size { before(xs[i], xs[j]) == before(ys[i], ys[j]) }
  }

  claim are_alike(sorted_xs, sorted_ys, alike)

  order = stable_order(xs, xs.size, before)
  order_is_stable(xs, xs.size, before)
  sort_follows_order(sorted_xs, xs, order, before)
  sort_follows_order(sorted_ys, ys, order, before)
}
