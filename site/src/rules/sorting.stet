// This is `sort_with`, with its condition made a requirement. The prover can meet that for the
// filing order, but gets stuck on the same condition at a direct call.
pub fn sort<T>(edit items: List<T>, before: fn(T, T) -> Bool) {
  proved require is_strict_weak_order(items, before)
  claim is_permutation(items, old items)
  claim items.sorted(before)

  items.sort_with(before)
}
