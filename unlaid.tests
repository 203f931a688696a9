// One column can't lay all of its ink. Each band has what it lacks, and whether it was squeezed.
// There's no tolerance, and the allowance is 120. Returns the first and last bands that are listed.
fn listed_bands(bands: [(Int, Bool)]) -> (Int, Int)? {
  var lacks = LackTally {}
  for index, (missing, is_squeezed) in bands {
    band = Span { first_row: 16 * index, last_row: 16 * index + 15, amount: missing }
    lacks.add(band, missing, 120, is_squeezed)
  }

  lacks.tally.listed.map(span => (span.first_row / 16, span.last_row / 16))
}

test "a lack is listed from where it was last made up, or from its first squeeze" {
  expect listed_bands([(50, false), (-50, false), (100, false), (20, false)]) is none
  expect listed_bands([(50, false), (-50, false), (100, false), (21, false)]) == (2, 3)
  expect listed_bands([(50, false), (10, true), (10, false), (100, true)]) == (1, 3)
  expect listed_bands([(50, true), (-50, false), (50, false), (100, true)]) == (3, 3)
}

test "rows after a squeeze are only added to its stripe if they lose the allowance over again" {
  expect listed_bands([(121, true), (60, false), (60, false)]) == (0, 0)
  expect listed_bands([(121, true), (60, false), (61, false)]) == (0, 2)
  expect listed_bands([(100, true), (21, false)]) == (0, 1)
}

// Each band has what stand-ins left unhidden, and what else was lost. There's no tolerance, the
// allowance is 120, and they may add 1,000 to it. Returns what's listed as missing.
fn listed_with_mix(bands: [(Int, Int)]) -> Int? {
  var lacks = LackTally {}
  for index, (unhidden, missing) in bands {
    band = Span { first_row: 16 * index, last_row: 16 * index + 15, amount: missing }
    lack = Lack { column: 0, own: 5000, missing, unhidden, is_squeezed: true }
    lacks.add_with_mix(band, missing, 120, lack, 1000)
  }

  lacks.tally.listed?.amount
}

test "what stand-ins leave unhidden is listed if it's over the allowance and their own" {
  expect listed_with_mix([(600, 0), (520, 0)]) is none
  expect listed_with_mix([(600, 0), (521, 0)]) == 1121
  expect listed_with_mix([(600, 0), (-300, 0), (820, 0)]) is none
}

test "the stand-ins' luck, good or bad, doesn't excuse ink that wasn't replaced" {
  luck = each(-900, 0, 900)
  expect listed_with_mix([(luck, 60), (0, 60)]) is none
  expect listed_with_mix([(luck, 60), (0, 61)]) == 121 + max(luck, 0)
  expect listed_with_mix([(900, 0), (0, -800), (0, 121)]) == 221
}
