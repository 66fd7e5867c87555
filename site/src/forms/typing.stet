// The checks on a day or a height that's been typed. `what` names it in a sentence, as in "The
// birthday".
import time { Date }
import ../rules/child { Day }
import ../rules/length { Height, Unit }
import ../state/refusals { refuse }
import ../state/saved

pub fn past_day(date: Date?, what: Str) -> Day {
  given = date else refuse("{what} is missing.")
  saved.read_the_clock()
  if given > saved.today { refuse("{what} can’t be in the future.") }
  Day.of(given) else refuse("{what} is too long ago. Check its year.")
}

pub fn likely_height(typed: Str, unit: Unit, what: Str) -> Height {
  amount = unit.read(typed) else refuse("{what} has to be a number, such as 104, 98.25 or 41 1/2.")
  unit.height(amount) else refuse("{what} has to be from {unit.limits}.")
}
