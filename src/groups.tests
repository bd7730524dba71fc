type Few = Int where 0 <= it <= 12

test "each payment is in one group, and each group is as large as fits" (
  sizes: List<Few>,
  most: Few,
) {
  payments = List.filled_by(sizes.size, i => Reference("p{i}"))
  var stored = Map<Reference, Size>()
  for i, size in sizes {
    if size > 0 { stored[payments[i]] = size }
  }

  found = split(Set.of(payments), stored, most).map(group => group.payments.keys())
  expect found.flat_map(group => group) == payments
  for i, group in found {
    total = group.sum(payment => stored.get(payment) else 0)
    expect group.size == 1 or (group.size > 1 and total <= most)
    if found.get(i + 1) is some(next) { expect total + (stored.get(next[0]) else 0) > most }
  }
}
