type Number = Int where 1 <= it <= 8

test "an inbox remembers messages that arrive out of order" {
  var inbox = Inbox.new()
  inbox.add(4, "fourth")
  inbox.add(2, "second")
  expect inbox.highest == 4 and inbox.highest_name == "fourth"
  expect inbox.missing(6) == [1, 3, 5, 6]
}

test "an inbox agrees with a plain list" (arrivals: List<Number>) {
  var inbox = Inbox.new()
  for number in arrivals { inbox.add(number, "m{number}") }
  for number in 0..10 {
    expect inbox.has(number) == arrivals.any(each => each == number)
  }

  expect inbox.missing(8) == [1, 2, 3, 4, 5, 6, 7, 8].filter(number => not arrivals.has(number))
}
