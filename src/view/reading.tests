// How the tests read the text of a screen.

pub const warden_warning = "Too quiet! The warden is striding toward a silence."

// The words of some text, with one space before and after each, wherever its rows broke.
pub fn flowed(text: Str) -> Text { " " + text.words().list().join(" ") + " " }

pub fn last_line(screen: Str) -> Text { screen.trim().lines().last()?.trim() else "" }

// The column and row where this first shows.
pub fn find_on(screen: Str, mark: Str) -> (Int, Int)? {
  for row, line in screen.lines() {
    if line.cut_text(mark) is (before, some(_)) { return (before.char_count(), row) }
  }

  none
}

// The two characters of the spot that starts at this column and row.
pub fn spot_text(screen: Str, column: Int, row: Int) -> Text {
  chars = screen.lines()[row].pad_end(column + 2).char_list()
  "{chars[column]}{chars[column + 1]}"
}

// The two characters of a spot of the marsh, on a screen of 80 by 24.
pub fn marsh_text(screen: Str, x: Int, y: Int) -> Text { spot_text(screen, 1 + 2 * x, 2 + y) }
