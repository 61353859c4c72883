// The wall of windows, and the slices in them.

pub const window_count = 6
pub const max_walls = 6

// A window's place in the wall, counted from 0. People see it counted from 1.
pub type Slot = Int where 0 <= it < window_count

pub table Flavor | title: Str {
  cherry         | "Cherry"
  apple          | "Apple"
  blueberry      | "Blueberry"
  lemon          | "Lemon meringue"
  lime           | "Key lime"
  pumpkin        | "Pumpkin"
  pecan          | "Pecan"
  chocolate      | "Chocolate cream"
  strawberry     | "Strawberry chiffon"
  peach          | "Peach"
}

// A form shows the message that follows each `where`.
pub type Price = Int where 1 <= it <= 20, "Choose a price from 1 to 20 coins."
pub type Points = Int where 1 <= it <= 20, "Choose from 1 to 20 points."

pub data Slice { flavor: Flavor, price: Price, points: Points }

pub type Wall = List<Slice> where it.size == window_count

// How many walls a match has.
pub type WallCount = Int where 1 <= it <= max_walls, "Choose from 1 to 6 walls."
