// Keys for the tests to type.
import ../game { Action }

pub table key_for(action: Action) -> Str {
  :walk(:north)         => "w"
  :walk(:south)         => "s"
  :walk(:west)          => "a"
  :walk(:east)          => "d"
  :pick_up or :put_down => "f"
  else                  => " "
}

// Spells out keys that are written as in "14d 3s".
pub fn spelled(moves: Str) -> Text {
  moves.words()
    .map(move => {
      times = move[..move.size - 1].to_int() else panic("a move begins with a count")
      move[move.size - 1..].repeat(times)
    })
    .join("")
}

pub const way_through_marsh_10 = "14d 3s 22d 11w 15a 2w 10a 3s 11a 7s"

// In week 5, ten steps east get me caught.
pub const first_catch = "dddddddddd"
pub const third_catch = "{first_catch}\r\r{first_catch}\r\r{first_catch}"
