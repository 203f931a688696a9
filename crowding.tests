type Fit = roomy | pale_squeezed | squeezed | crowded

// A band of one column: how its drops fitted, what it lost, and diffusion's lag after it.
data Band { fit: Fit, lost: Int, lag: Int = 0 }

// There's no tolerance, a step is 10, and so the allowance is 120.
fn span_after(bands: [Band]) -> Span? {
  var crowding = Crowding(1, 10, 900)
  for index, band in bands {
    match band.fit {
      :roomy => crowding.note_options([50], [false], [50], [0])
      :pale_squeezed => crowding.note_options([50], [false], [0], [600])
      :squeezed => crowding.note_options([50], [false], [0], [50])
      :crowded => crowding.note_options([50], [false], [0], [49])
    }

    rows = Span { first_row: 16 * index, last_row: 16 * index + 15, amount: band.lost }
    crowding.add(0, rows, band.lost, 120, band.lag)
    crowding.begin_band()
  }

  crowding.spans()[0]
}

fn in_bands(first: Size, last: Size, missing: Int) -> Span {
  Span { first_row: 16 * first, last_row: 16 * last + 15, amount: missing }
}

fn losing(fit: Fit, lost: Int) -> Band { Band { fit, lost } }

test "a loss is listed only if it's over the allowance" {
  fit = each(Fit.all)
  expect span_after([losing(fit, 60), losing(fit, 60)]) is none
  expect span_after([losing(fit, 60), losing(fit, 61)]) == in_bands(0, 1, 121)
}

test "a column that falls 12 steps behind is listed, even if diffusion has given nothing up" {
  lead = Band { fit: :roomy, lost: -80, lag: -80 }
  expect span_after([lead, Band { fit: :roomy, lost: 120, lag: 40 }]) is none
  expect span_after([lead, Band { fit: :roomy, lost: 121, lag: 41 }]) == in_bands(1, 1, 121)
}

test "a lag of up to 4 steps isn't part of a stripe, since the drops may yet catch up" {
  (lag, expected) = each((40, in_bands(0, 0, 100)), (41, in_bands(0, 1, 141)))
  expect span_after([losing(:roomy, 100), Band { fit: :roomy, lost: lag, lag }]) == expected
}

test "slight crowding lengthens a stripe only if it's over the allowance by itself" {
  (slight, expected) = each((120, in_bands(0, 0, 200)), (121, in_bands(0, 1, 321)))
  expect span_after([losing(:crowded, 200), losing(:squeezed, slight)]) == expected
  expect span_after([losing(:crowded, 200), losing(:roomy, slight)]) == in_bands(0, 0, 200)
}

test "slight crowding on one side of a crowded band doesn't count toward the other side's" {
  expect span_after([losing(:squeezed, 70), losing(:crowded, 200), losing(:squeezed, 70)])
    == in_bands(1, 1, 200)
}

test "a pale ground lengthens a slight stripe only if it's over the allowance by itself" {
  (pale, expected) = each((120, in_bands(1, 1, 200)), (121, in_bands(0, 2, 442)))
  ground = losing(:pale_squeezed, pale)
  expect span_after([ground, losing(:squeezed, 200), ground]) == expected
}

test "a loss that's been made up doesn't begin the next stripe" {
  expect span_after([losing(:crowded, 100), losing(:roomy, -100), losing(:crowded, 200)])
    == in_bands(2, 2, 200)
}

test "a band is crowded by its backlog, unless the spot is within a third of the limit" {
  (rows, spare, is_crowded) =
    each((1, 300, false), (2, 300, true), (2, 599, true), (16, 600, false))
  var crowding = Crowding(1, 10, 900)
  for _ in 0..rows { crowding.note_options([300], [false], [0], [u32(spare)]) }
  expect crowding.is_crowded == [is_crowded]
}

test "a column is squeezed until the end of a band in which a drop that it needed didn't fit" {
  var crowding = Crowding(2, 10, 900)
  for largest in [49, 50] {
    crowding.note_options([50, 50], [false, false], [u32(largest), 50], [0, 0])
  }

  expect crowding.is_squeezed == [true, false]
  crowding.begin_band()
  expect crowding.is_squeezed == [false, false]
}

test "a spot that's excused isn't squeezed by a drop that didn't fit" {
  var crowding = Crowding(2, 10, 900)
  crowding.note_options([50, 50], [false, true], [0, 0], [0, 0])
  expect crowding.is_squeezed == [true, false] and crowding.is_crowded == [true, false]
}

test "larger drops that fit pay off a band's backlog" {
  (largest, is_crowded) = each((u32(349), true), (350, false))
  var crowding = Crowding(1, 10, 900)
  for drop in [0, largest, 0] { crowding.note_options([300], [false], [u32(drop)], [550]) }
  expect crowding.is_crowded == [is_crowded]
}

test "slight crowding that's been listed isn't carried on by the bands after it" {
  expect span_after([losing(:squeezed, 121), losing(:roomy, 50), losing(:roomy, 50)])
    == in_bands(0, 0, 121)
}
