// A set of numbers from 1 up, which costs nothing to copy however large it is. A change makes one
// new branch for each of the number's bits, and shares all the others with earlier copies.

// A branch has 2n if `evens` has n, and 2n + 1 if `odds` has n.
pub type Numbers = empty | branch(Frozen<Branch>)
pub data Branch { has_one: Bool, evens: Numbers, odds: Numbers }

pub fn Numbers.has(self, number: Int) -> Bool {
  :branch(branch) = self else return false
  if number <= 1 { return number == 1 and branch.has_one }
  if number % 2 == 0 { branch.evens.has(number / 2) } else { branch.odds.has(number / 2) }
}

// Returns the set with this one number put in or left out.
pub fn Numbers.setting(self, number: Size, is_member: Bool) -> Numbers {
  require number >= 1
  claim every other: Int {
    result.has(other) == if other == number { is_member } else { @has(other) }
  }

  var branch = match self {
    :empty => Branch { has_one: false, evens: :empty, odds: :empty }
    :branch(shared) => copy shared.value
  }

  if number == 1 {
    branch.has_one = is_member
  } else if number % 2 == 0 {
    branch.evens = branch.evens.setting(number / 2, is_member)
  } else {
    branch.odds = branch.odds.setting(number / 2, is_member)
  }

  prove if is_member {
    branch.has_one or branch.evens.has(number / 2) or branch.odds.has(number / 2)
  }

  // Empty branches are dropped, so that listing a set takes no longer for what it once held.
  if not branch.has_one and branch.evens is :empty and branch.odds is :empty { return :empty }
  :branch(Frozen.of(branch))
}

// Lists the numbers, in no useful order.
pub fn Numbers.list(self) -> List<Int> {
  claim every number: Int { result.has(number) == @has(number) }

  :branch(branch) = self else return []
  var numbers =
    branch.evens.list().map(half => 2 * half) + branch.odds.list().map(half => 2 * half + 1)
  if branch.has_one { numbers.push(1) }
  numbers
}
