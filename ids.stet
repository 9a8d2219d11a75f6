// Counts out the numbers that name turns and effects.

pub fn after(last: Int) -> Int {
  claim result == last + 1

  last.checked_add(1) else panic("the game has used up its ids")
}
