test "each order is listed once" {
  (count, expected) = each((0, 1), (1, 1), (2, 2), (3, 6), (4, 24))
  orders = every_order(Clause.all[..count])
  expect orders.size == expected and Set.of(orders).size == expected
  expect orders[0] == Clause.all[..count]
}

test "what orders share is given without what follows from it" {
  orders: List<Order> = [
    [:limits, :wear, :underinsurance, :excess],
    [:limits, :underinsurance, :wear, :excess],
  ]
  expect shared_precedences(orders).map(pair => "{pair.earlier.name} < {pair.later.name}")
    == ["wear < excess", "limits < wear", "limits < underinsurance", "underinsurance < excess"]
}

test "opposite orders share nothing, and nor does an empty list" {
  expect shared_precedences([[:wear, :excess], [:excess, :wear]]).is_empty()
  expect shared_precedences([]).is_empty()
}
