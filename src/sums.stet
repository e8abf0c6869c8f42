// A fact about sums, for the proofs that add up stored plans.

pub spec fn has_no_repeats<T: Exact>(items: [T]) -> Bool {
  every j in 0..items.size {
    every i in 0..j { not identical(items[i], items[j]) }
  }
}

pub spec fn holds<T: Exact>(items: [T], wanted: T) -> Bool {
  any item in items { identical(item, wanted) }
}

// If `whole` has each item of `part` that counts for anything, its sum is at least as large.
pub proof fn part_is_no_more<T: Exact>(part: [T], whole: [T], amount: fn(T) -> Int) {
  require has_no_repeats(part)
  require every item in whole { amount(item) >= 0 }
  require every item in part { amount(item) == 0 or holds(whole, item) }
  decreases part.size

  claim part.sum(amount) <= whole.sum(amount)

  if part.last() is some(last) {
    earlier = part[..part.size - 1]
    match whole.find_where(item => identical(item, last)) {
      some(at) => part_is_no_more(earlier, whole.without(at), amount)
      none => part_is_no_more(earlier, whole, amount)
    }
  }
}
