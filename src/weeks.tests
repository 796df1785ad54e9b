test "five escapes win the week with their stars, even if I was caught twice on the way" {
  catches_before = each([0, 0, 0, 0, 0], [2, 0, 0, 0, 0], [0, 1, 0, 0, 1])
  var week = Week.new(2)
  for index, tracks in [15, 16, 30, 31, 0] {
    for _ in 0..catches_before[index] { week.count_catch() }
    expect not week.is_over() and week.night() == Night.all[index]
    week.count_escape(100, tracks)
  }

  expect week.is_over() and week.is_won() and week.chances == 3 - catches_before.sum()
  expect week.wins.map(win => win.stars()) == [3, 2, 2, 1, 3]
  expect week.wins.map(win => win.marsh_number) == [10, 11, 12, 13, 14]
  expect week.stars() == 11 and most_stars == 15
}

test "a catch leaves me on the same night, and the third loses the week" {
  var week = Week.new(5)
  expect not week.has_begun()

  week.count_escape(100, 20)
  for chances in [2, 1, 0] {
    expect week.has_begun() and not week.is_over()
    week.count_catch()
    expect week.chances == chances and week.night() == :second and week.marsh_number() == 26
  }

  expect week.is_over() and not week.is_won() and week.stars() == 2
}

test "a week's marshes wrap as marsh numbers do" {
  var week = Week.new(858_993_459)
  expect week.marsh_number() == 4_294_967_295

  week.count_escape(100, 0)
  expect week.marsh_number() == 0 and Week.new(4_294_967_295).marsh_number() == 4_294_967_291
}
