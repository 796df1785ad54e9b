// What makes each night of a week harder than the last.

// A spot is too quiet once it has had no call for `patience` turns. A lantern lights the spots
// within `reach`.
pub table Night | patience: Size | has_apprentice: Bool | reach: u8 {
  first         | 7              | false                | 1
  second        | 6              | false                | 1
  third         | 7              | true                 | 1
  fourth        | 6              | true                 | 1
  fifth         | 6              | true                 | 2
}

pub type Number = Int where 1 <= it <= 5

pub fn numbered(number: Number) -> Night { Night.all[number - 1] }

pub fn Night.number(self) -> Number { Int(self) + 1 }
