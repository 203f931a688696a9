test "in a round, each ink has every place twice, and goes before each other one on half the rows" {
  (inks, round) = (each(1..9), each(0, 1, 1 << 40))
  orders = List.filled_by(2 * inks, row => order_for(inks, 2 * inks * round + row))
  for order in orders { expect order.sorted() == List.filled_by(inks, ink => ink) }

  for a in 0..inks {
    for turn in 0..inks { expect orders.count(order => order[turn] == a) == 2 }
    for b in 0..a {
      expect orders.count(order => (order.find(a) else 0) < (order.find(b) else 0)) == inks
    }
  }
}

test "any few of six inks have each place among themselves about equally often" {
  chosen = each(1..64)
  used = [0, 1, 2, 3, 4, 5].filter(ink => ((chosen >> ink) & 1) == 1)
  orders = List.filled_by(6000, row => order_for(6, row).filter(ink => used.has(ink)))
  for ink in used {
    for turn in 0..used.size {
      expect (orders.count(order => order[turn] == ink) - 6000 / used.size).abs() <= 150
    }
  }
}
