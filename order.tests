fn expect_permutation(order: [Size], inks: Size) {
  expect order.sorted() == List.filled_by(inks, ink => ink)
}

test "in a round, each ink has every place twice, and goes before each other one on half the rows" {
  (inks, round) = (each(1..9), each(0, 1, 1 << 40))
  orders = List.filled_by(2 * inks, step => order_at(inks, 2 * inks * round + step))
  for order in orders { expect_permutation(order, inks) }

  for a in 0..inks {
    for turn in 0..inks { expect orders.count(order => order[turn] == a) == 2 }
    for b in 0..a {
      expect orders.count(order => (order.find(a) else 0) < (order.find(b) else 0)) == inks
    }
  }
}

// Tries each choice of a few inks. `most` says how far from its share any place among so many may
// be.
fn expect_fair(orders: [List<Size>], most: fn(Int) -> Int) {
  chosen = each(1..1 << orders[0].size)
  used = orders[0].filter(ink => ((chosen >> ink) & 1) == 1)
  among = orders.map(order => order.filter(ink => used.has(ink)))
  for ink in used {
    for turn in 0..used.size {
      expect (among.count(order => order[turn] == ink) - orders.size / used.size).abs()
        <= most(used.size)
    }
  }
}

test "down a strip, any few of six inks have each place among themselves about equally often" {
  orders = DropOrders(each(4..7))
  expect_fair(List.filled_by(6000, row => copy orders.for_strip(3, row)), _ => 150)
}

test "any 24 rows of 200 columns have the same orders" {
  (orders, left, top) = (DropOrders(each(4, 7, 12)), each(0, 7), each(0, 1, 590, 1 << 40))
  area = List.filled_by(25 * 24, i => copy orders.for_strip(left + i / 24, top + i % 24))
  expect area.sorted() == orders.steps.sorted()
}

test "up to three inks have the same order all along a row" {
  (inks, row) = (each(0..4), each(0, 1, 2, 3, 599, 600, 1 << 40))
  for strip in 0..30 {
    expect DropOrders(inks).for_strip(strip, row) == shifting_order(inks, row)
  }
}

test "the shifting order has each ink once, and repeats every 24 rows" (row: u32) {
  inks = each(0..30)
  expect_permutation(shifting_order(inks, row), inks)
  expect shifting_order(inks, row) == shifting_order(inks, Int(row) + 24)
}

// Five inks can't share 24 rows equally.
test "in 24 rows, any few of six inks have each place among themselves equally often, but five" {
  inks = each(4..7)
  expect_fair(List.filled_by(24, row => shifting_order(inks, row)), count => if count == 5 {
    4
  } else {
    0
  })
}
