import ./helpers { healthy_head, no_limit, usual_ink }

// One nozzle has a smallest drop of 28,000 and an idle limit of 27, so a plan under 1,000 is too
// pale. Each spot has its plan, and how much more its wake lays.
fn advance_after(spots: [(Int, Int)]) -> Advance {
  bar = Bar(usual_ink([healthy_head(1)]), 1, no_limit)
  var advance = Advance(bar, bar.columns[0], 27)
  for (planned, extra) in spots { advance.move_to(u32(planned), u32(extra)) }
  advance
}

test "a tone pays for its own advance, but one that's over twice as dark is spared it" {
  (planned, repaid) = each((3200, 3200), (3232, 101))
  var advance = advance_after([(1600, 0), (1600, 26_400), (planned, 0)])
  expect advance.repay(u32(planned), u32(planned)) == repaid
}

test "a tone that's less than half as dark as the spared one pays again" {
  (planned, spared) = each((3200, 26_400), (3199, 0))
  expect advance_after([(1600, 0), (1600, 26_400), (6400, 0), (planned, 0)]).spared == spared
}

test "a pale area's advance is written off for anything over twice as dark" {
  (planned, amount) = each((800, 27_600), (801, 0))
  expect advance_after([(400, 27_600), (planned, 0)]).amount == amount
}

test "after fewer pale rows than make an area, the advance is only spared" {
  (rows, amount) = each((7, 27_600), (8, 0))
  spots = [(5000, 0), (400, 27_600)] + List.filled(rows - 1, (400, 0)) + [(5000, 0)]
  advance = advance_after(spots)
  expect advance.amount == amount and advance.spared == amount
}

test "grain isn't taken for a darker tone until it has faded, in about a dozen rows" {
  (rows, amount) = each((9, 27_600), (10, 0))
  spots = [(100, 0), (400, 27_600)] + List.filled(rows, (100, 0)) + [(400, 0)]
  expect advance_after(spots).amount == amount
}

test "a pale area leads by at most one drop, and a darker tone by three" {
  (planned, amount) = each((400, 28_000), (1600, 84_000))
  expect advance_after(List.filled(5, (planned, 28_000 - planned))).amount == amount
}
