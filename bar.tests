import ./helpers { healthy_head, ink_with }
import ./printer { Head }

fn right_percents(bar: Bar) -> List<Int> {
  bar.columns.map(column => (Int(column.right_share) * 100 + whole_share / 2) / whole_share)
}

test "each column gets the nozzle that's over it" {
  heads = [Head { overlap: 0, strengths: [1, 2, 3] }, Head { overlap: 0, strengths: [4, 5, 6] }]
  bar = Bar(Ink { ..ink_with(heads), margin: 1 }, 4)
  expect bar.heads.map(head => head.first_column) == [-1, 2]
  expect bar.columns.map(column => column.left) == [2, 3, 4, 5]
  expect bar.columns.map(column => column.head) == [0, 0, 1, 1]
}

test "a margin can hold a whole head" {
  bar = Bar(Ink { ..ink_with([healthy_head(4), healthy_head(4, 1)]), margin: 5 }, 2)
  expect bar.columns.all(column => column.head == 1 and column.right_share == 0)
}

test "an overlap passes from one head to the next in even steps" {
  bar = Bar(ink_with([healthy_head(5), healthy_head(5, 4)]), 6)
  expect right_percents(bar) == [0, 20, 40, 60, 80, 0]
  expect bar.columns.map(column => column.head) == [0, 0, 0, 0, 0, 1]
}

test "in an overlap, a dead nozzle never has a turn and a weak one has fewer" {
  left = Head { overlap: 0, strengths: [0, 1000, 1000, 0] }
  right = Head { overlap: 4, strengths: [1000, 0, 500, 0] }
  bar = Bar(ink_with([left, right]), 4)
  expect right_percents(bar) == [100, 0, 43, 0]
  for turn in [u16(0), 65_535] {
    expect bar.columns[0].is_right_turn(turn) and not bar.columns[1].is_right_turn(turn)
  }
}

test "the widest step is between any two drop sizes, on the strongest nozzle over the tile" {
  left = Head { overlap: 0, strengths: [9000, 1000, 1000] }
  right = Head { overlap: 1, strengths: [1200, 1000, 9000] }
  (drops, step) = each(([u16(30), 35, 40], 30), ([5, 30, 40], 25), ([5, 10, 40], 30))
  bar = Bar(Ink { ..ink_with([left, right]), margin: 1, drop_picoliters: drops }, 3)
  expect bar.widest_step() == step * 1200
}
