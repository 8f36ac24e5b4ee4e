// The results that probing can give a die.

// Each number is one digit, so that a die takes one character of a text map.
pub table Bin | number: Int {
  pass        | 1
  open        | 2
  short       | 3
  leakage     | 4
  speed       | 5
  crack       | 6
}

pub type FailingBin = Bin where it is not :pass

// Takes a bin's number or its name.
pub fn parse(text: Str) -> Bin? {
  Bin.all.first_where(bin => text == bin.name or text.to_int() == bin.number)
}
