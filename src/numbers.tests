type Small = Int where 1 <= it <= 40

test "Numbers agrees with a Set, and a copy keeps what it had" (changes: List<(Small, Bool)>) {
  var numbers = Numbers.empty, plain = Set<Int>(), copies = List<(Numbers, Set<Int>)>()
  for (number, is_member) in changes {
    numbers = numbers.setting(number, is_member)
    if is_member { plain.add(number) } else { _ = plain.swap_remove(number) }
    copies.push((numbers, plain))
  }

  for (then, expected) in copies {
    expect then.list().sorted() == expected.keys().sorted()
    for number in -1..=41 { expect then.has(number) == expected.has(number) }
  }
}

test "nothing is left of the numbers that were taken out" (members: List<u32>) {
  var numbers = Numbers.empty
  for member in members { numbers = numbers.setting(Int(member) + 1, true) }
  for member in members { numbers = numbers.setting(Int(member) + 1, false) }
  expect numbers is :empty
}
