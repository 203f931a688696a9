import ./crowding { Crowding }
import ./sideways { Move }

// Ends a band in which every column asked for 100, and returns what each source of a move lacks.
fn Ledger.lacks_after(edit self, moves: [Move], placed: [Int]) -> List<Int> {
  var planned = List.filled(placed.size, 100), totals = copy placed
  for move in moves {
    planned[move.from] -= move.amount
    planned[move.to] += move.amount
  }

  @note_moves(moves)
  lacks = @end_band(edit planned, edit totals, List.filled(placed.size, false), Covers {})
  expect lacks.all(lack => lack.own == 100)
  lacks.map(lack => lack.missing)
}

fn lacks_after(moves: [Move], placed: [Int]) -> List<Int> {
  var ledger = Ledger(placed.size, 10)
  ledger.lacks_after(moves, placed)
}

fn move(from: Size, to: Size, amount: u32) -> Move { Move { from, to, amount } }

test "only a neighbor that took ink hides any, and only with what it lays above its own" {
  expect lacks_after([move(1, 0, 50), move(1, 2, 50)], [130, 0, 110]) == [60]
  expect lacks_after([move(1, 0, 50), move(1, 2, 50)], [130, 0, 70]) == [70]
  expect lacks_after([move(1, 0, 100)], [130, 0, 150]) == [70]
}

test "a shared neighbor's extra is divided by what it took from each, to the last femtoliter" {
  expect lacks_after([move(0, 1, 60), move(2, 1, 20)], [40, 140, 80]) == [30, 10]
  expect lacks_after([move(0, 1, 50), move(2, 1, 50)], [50, 111, 50]) == [45, 44]
}

test "a weak column can give ink in some rows, and hide another's in the rest" {
  expect lacks_after([move(0, 1, 30), move(1, 2, 30)], [70, 100, 130]) == [0, 0]
  expect lacks_after([move(0, 1, 30), move(1, 2, 30)], [70, 100, 100]) == [0, 30]
}

test "a neighbor that falls behind has to catch up, by at most two steps, before it hides ink" {
  (first, second_lack) = each((100, 0), (95, 5), (50, 20))
  var ledger = Ledger(2, 10)
  expect ledger.lacks_after([move(0, 1, 100)], [0, first]) == [100]
  expect ledger.lacks_after([move(0, 1, 100)], [0, 200]) == [second_lack]
}

test "a column is squeezed in a band where its ink found no place, or no drop that large fitted" {
  var ledger = Ledger(2, 10)
  for cause in ["unshifted", "nothing", "own drop", "nothing", "neighbor's drop", "nothing"] {
    ledger.note_moves([move(0, 1, 50)])
    if cause == "unshifted" {
      ledger.note_shortfall(Shortfall { column: 0, wanted: 100, missing: 1 }, 0)
    }

    var crowding = Crowding(2, 10, 900)
    crowding.note_options(
      [50, 150],
      [false, false],
      [
        if cause == "own drop" { 49 } else { 50 },
        if cause == "neighbor's drop" { 149 } else { 150 },
      ],
      [0, 0],
    )

    var planned: List<Int> = [50, 150], placed: List<Int> = [50, 150]
    lacks = ledger.end_band(edit planned, edit placed, crowding.is_squeezed, Covers {})
    expect lacks.map(lack => lack.is_squeezed) == [cause != "nothing"]
  }
}

// Column 1 takes 30 from column 0, and stands in with 20 for ink 5 and 10 for ink 6.
test "a column's extra is divided among its neighbors and the inks that it stands in for" {
  var ledger = Ledger(2, 10)
  ledger.note_moves([move(0, 1, 30)])
  for (owner, amount) in [(5, 15), (6, 10), (5, 5)] { ledger.note_part(owner, 1, u32(amount)) }

  var planned: List<Int> = [70, 160], placed: List<Int> = [70, 130]
  for (owner, laid) in [(5, 10), (6, 5)] {
    var covers = Map<Size, Cover>()
    ledger.add_covers(owner, planned, placed, [false, false], edit covers)
    expect covers == Map.of_pairs([(1, Cover { laid })])
  }

  lacks = ledger.end_band(edit planned, edit placed, [false, false], Covers {})
  expect lacks.map(lack => lack.missing) == [15]
}

test "the parts of a mix count together, so that 80 of an 80% mix hides 100" {
  (laid, unhidden, is_squeezed) = each((80, 0, false), (60, 25, true))
  var ledger = Ledger(1, 10), planned: List<Int> = [0], placed: List<Int> = [0]
  ledger.note_shortfall(Shortfall { column: 0, wanted: 100, missing: 100 }, 100)
  covers = Covers { percent: 80, columns: Map.of_pairs([(0, Cover { laid, is_squeezed })]) }
  expect ledger.end_band(edit planned, edit placed, [false], covers)
    == [Lack { column: 0, own: 100, missing: 0, unhidden, is_squeezed }]
}
