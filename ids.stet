// Counts out the numbers that name turns and effects.

pub fn after(last: Int) -> Int {
  claim result == last + 1

  last.checked_add(1) else used_up(last)
}

// This is the one panic that the library is allowed.
pub fn used_up(last: Int) -> never {
  proved require last == Int.max_value()

  panic("the game has no id after {last}")
}
