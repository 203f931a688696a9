import ./helpers { healthy_head, ink_with, no_limit }
import ./printer { Head }

fn right_percents(bar: Bar) -> List<Int> {
  bar.columns.map(column => (Int(column.right_share) * 100 + whole_share / 2) / whole_share)
}

test "each column gets the nozzle that's over it" {
  heads = [Head { overlap: 0, strengths: [1, 2, 3] }, Head { overlap: 0, strengths: [4, 5, 6] }]
  bar = Bar(Ink { ..ink_with(heads), margin: 1 }, 4, no_limit)
  expect bar.heads.map(head => head.first_column) == [-1, 2]
  expect bar.columns.map(column => column.left) == [2, 3, 4, 5]
  expect bar.columns.map(column => column.head) == [0, 0, 1, 1]
}

test "a margin can hold a whole head" {
  bar = Bar(Ink { ..ink_with([healthy_head(4), healthy_head(4, 1)]), margin: 5 }, 2, no_limit)
  expect bar.columns.all(column => column.head == 1 and column.right_share == 0)
}

test "an overlap passes from one head to the next in even steps" {
  bar = Bar(ink_with([healthy_head(5), healthy_head(5, 4)]), 6, no_limit)
  expect right_percents(bar) == [0, 20, 40, 60, 80, 0]
  expect bar.columns.map(column => column.head) == [0, 0, 0, 0, 0, 1]
}

test "in an overlap, a dead nozzle never has a turn and a weak one has fewer" {
  left = Head { overlap: 0, strengths: [0, 1000, 1000, 0] }
  right = Head { overlap: 4, strengths: [1000, 0, 500, 0] }
  bar = Bar(ink_with([left, right]), 4, no_limit)
  expect right_percents(bar) == [100, 0, 43, 0]
  for turn in [u16(0), 65_535] {
    expect bar.columns[0].is_right_turn(turn, 28_000)
      and not bar.columns[1].is_right_turn(turn, 28_000)
  }
}

// Expects whether a nozzle that's beside a normal one, in either head, has turns at such a spot.
fn expect_turns(drops: [u16], strength: u16, planned: u32, has_turns: Bool) {
  (weak, normal) = (Head { overlap: 0, strengths: [strength] }, healthy_head(1))
  is_right = each(false, true)
  (left, right) = if is_right { (normal, weak) } else { (weak, normal) }
  ink = Ink { ..ink_with([left, Head { ..right, overlap: 1 }]), drop_picoliters: drops }
  column = Bar(ink, 1, no_limit).columns[0]
  expect [u16(0), 65_535].any(turn => column.is_right_turn(turn, planned) == is_right) == has_turns
}

test "the lesser of two ill matched nozzles only takes spots that it can lay" {
  (strength, planned, has_turns) = each(
    (666, 55_944, true),
    (666, 55_945, false),
    (899, 75_516, true),
    (899, 75_517, false),
    (900, 84_000, true),
  )

  expect_turns([28, 56, 84], u16(strength), u32(planned), has_turns)
}

test "a nozzle whose largest drop is under its partner's two largest only takes spots it can lay" {
  (strength, planned, has_turns) =
    each((952, 79_968, true), (952, 79_969, false), (953, 84_000, true))
  expect_turns([40, 80, 84], u16(strength), u32(planned), has_turns)
}

test "in an overlap, a nozzle has no share unless one of its drops fits the limit" {
  left = Head { overlap: 0, strengths: [2001, 1000, 2000] }
  right = Head { overlap: 3, strengths: [1000, 2001, 1000] }
  expect right_percents(Bar(ink_with([left, right]), 3, 56_000)) == [100, 0, 60]
}

test "the widest step is between any two drop sizes, on the strongest nozzle over the tile" {
  left = Head { overlap: 0, strengths: [9000, 1000, 1000] }
  right = Head { overlap: 1, strengths: [1200, 1000, 9000] }
  (drops, step) = each(([u16(30), 35, 40], 30), ([5, 30, 40], 25), ([5, 10, 40], 30))
  bar = Bar(Ink { ..ink_with([left, right]), margin: 1, drop_picoliters: drops }, 3, no_limit)
  expect bar.widest_step(no_limit) == step * 1200
}

test "a step to a drop that's over the limit doesn't count" {
  ink = Ink { ..ink_with([Head { overlap: 0, strengths: [1000, 2000] }]), drop_picoliters: [5, 40] }
  (limit, step) = each((80_000, 70_000), (79_999, 35_000), (39_999, 10_000), (4999, 0))
  expect Bar(ink, 2, u32(limit)).widest_step(u32(limit)) == step
}
