// How a week stands: the nights that have been won, and the chances that are left.
import ./game
import ./nights { Night }

const night_count = 5
const starting_chances = 3
pub const most_stars = 3 * night_count

pub data Win { marsh_number: u32, turns: Int, tracks: Size }

pub fn Win.stars(self) -> Size { game.stars_for(@tracks) }

pub type Week {
  pub readonly number: u32,
  // One for each night that has been won, in order.
  pub readonly wins: List<Win> = [],
  pub readonly chances: Size = starting_chances,
}
  // A week is never both won and lost.
  claim @wins.size <= 5, @chances <= 3, @wins.size < 5 or @chances > 0

pub fn Week.new(number: u32) -> Week {
  claim result.number == number, result.wins.is_empty(), result.chances == 3

  Week { number }
}

pub fn Week.is_won(self) -> Bool { @wins.size == night_count }

pub fn Week.is_over(self) -> Bool {
  claim result == (@wins.size == 5 or @chances == 0)

  @is_won() or @chances == 0
}

// Whether a crossing has ended yet.
pub fn Week.has_begun(self) -> Bool { not @wins.is_empty() or @chances < starting_chances }

pub fn Week.stars(self) -> Size { @wins.sum(win => win.stars()) }

// The first night that hasn't been won.
pub fn Week.night(self) -> Night {
  require not @is_won()
  claim Int(result) == @wins.size

  Night.all[@wins.size]
}

// The number of that night's marsh.
pub fn Week.marsh_number(self) -> u32 {
  claim result == (5 * @number + @wins.size) % 4_294_967_296

  u32.wrap(night_count * Int(@number) + @wins.size)
}

pub fn Week.count_escape(edit self, turns: Int, tracks: Size) {
  proved require not @is_over()

  @wins.push(Win { marsh_number: @marsh_number(), turns, tracks })
}

pub fn Week.count_catch(edit self) {
  proved require not @is_over()

  @chances -= 1
}
