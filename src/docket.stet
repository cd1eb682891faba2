import ./trial { Trial }
import ./trials/christmas
import ./trials/lady_day
import ./trials/michaelmas
import ./trials/midsummer

// Every trial, in the order that they're played.
pub const trials: List<Trial> = [
  lady_day.script(),
  midsummer.script(),
  michaelmas.script(),
  christmas.script(),
]
