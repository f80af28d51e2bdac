test "each order is listed once" {
  (count, expected) = each((0, 1), (1, 1), (2, 2), (3, 6), (4, 24), (5, 120))
  orders = every_order(Clause.all[..count])
  expect orders.size == expected and Set.of(orders).size == expected
  expect orders[0] == Clause.all[..count]
}
