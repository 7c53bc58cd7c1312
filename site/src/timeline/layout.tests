import ../rules/sample { friday_night }

test "a coupon keeps its row until it has expired" {
  expect place(friday_night, :coupon).map(it => (it.row, it.reach))
    == [(0, 46), (1, 40), (2, 42), (0, 90), (1, 87)]
}

test "segments that touch share a row" {
  expect place(friday_night, :segment).all(it => it.row == 0)
}

test "the ruler names round times, whenever the show starts" {
  expect round_times(Show { ..friday_night, starts_at: 20 * 60 + 3, length: 20 }) == [2, 7, 12, 17]
}
