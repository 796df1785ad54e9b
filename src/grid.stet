// Places in the marsh, and the distances between them.

// A spot is drawn two characters wide, so the marsh fits a terminal of 80 by 24.
pub const width = 39
pub const height = 18
pub const area = width * height

pub type Column = Int where 0 <= it < width
pub type Row = Int where 0 <= it < height
pub data Spot { x: Column, y: Row }

pub table Direction | dx: Int | dy: Int {
  north             | 0       | -1
  south             | 0       | 1
  west              | -1      | 0
  east              | 1       | 0
}

// Every spot, in the order of `Spot.index`.
pub const spots: List<Spot> = List.filled_by(area, index => spot_at(index))

pub proof fn lists_every_spot() {
  claim spots.size == area, every index, spot in spots { spot.index() == index }
  claim every spot: Spot { spots[spot.index()] == spot }
}

pub fn spot_at(index: Int) -> Spot {
  require 0 <= index < area

  Spot { x: index % width, y: index / width }
}

pub fn Spot.index(self) -> Size { @y * width + @x }

// Returns none at the edge of the marsh.
pub fn Spot.next(self, direction: Direction) -> Spot? {
  claim match direction {
    :north => if result is some(to) { to.x == @x and to.y == @y - 1 } else { @y == 0 }
    :south => if result is some(to) { to.x == @x and to.y == @y + 1 } else { @y == height - 1 }
    :west => if result is some(to) { to.x == @x - 1 and to.y == @y } else { @x == 0 }
    :east => if result is some(to) { to.x == @x + 1 and to.y == @y } else { @x == width - 1 }
  }

  Spot { x: try Column.of(@x + direction.dx), y: try Row.of(@y + direction.dy) }
}

pub fn Spot.steps_to(self, other: Spot) -> Size { (@x - other.x).abs() + (@y - other.y).abs() }

pub fn Spot.squared_distance(self, other: Spot) -> Int {
  (@x - other.x) * (@x - other.x) + (@y - other.y) * (@y - other.y)
}

// Whether `other` is in the disk of this radius. The disk is half a spot wider than the radius, so
// that it looks round on a grid: a radius of 1 takes in the diagonals.
pub fn Spot.is_within(self, radius: u8, other: Spot) -> Bool {
  @squared_distance(other) <= Int(radius) * (Int(radius) + 1)
}

// Most claims measure with `is_within`, so this says what it means: closer than the radius and a
// half, in a straight line. The lengths are doubled, to keep them whole.
pub proof fn disks_are_round(middle: Spot, radius: u8, spot: Spot) {
  spec across = 2 * (spot.x - middle.x)
  spec down = 2 * (spot.y - middle.y)
  spec reach = 2 * radius + 1
  claim middle.is_within(radius, spot) == (across * across + down * down < reach * reach)
}

// One step along whichever axis has further to go.
pub fn Spot.toward(self, goal: Spot) -> Spot {
  claim result.steps_to(goal) == max(@steps_to(goal) - 1, 0)
  claim @steps_to(result) <= 1

  (across, down) = (goal.x - @x, goal.y - @y)
  if across.abs() >= down.abs() {
    Spot { x: @x + across.sign(), y: @y }
  } else {
    Spot { x: @x, y: @y + down.sign() }
  }
}

test "a spot is found again by its index" (spot: Spot) { expect spots[spot.index()] == spot }

test "there's no step off the edge" {
  expect Spot { x: 0, y: 0 }.next(:north) is none
  expect Spot { x: width - 1, y: 3 }.next(:east) is none
  expect Spot { x: 4, y: 3 }.next(:south) == Spot { x: 4, y: 4 }
}

test "disks are round" {
  middle = Spot { x: 9, y: 9 }
  expect [u8(1), 2, 3].map(radius => spots.count(spot => middle.is_within(radius, spot)))
    == [9, 21, 37]
}
