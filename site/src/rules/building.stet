// The bays of the cathedral, from west to east, and how high a scaffold can go on each.

pub const meters_a_level = 6

// Level 1 stands on the ground.
pub type Level = Int where 1 <= it <= 6

pub const all_levels: List<Level> = [1, 2, 3, 4, 5, 6]

pub table Bay | label: Str   | levels: Level {
  tower       | "West tower" | 6
  west_nave   | "West nave"  | 4
  east_nave   | "East nave"  | 4
  transept    | "Transept"   | 5
  choir       | "Choir"      | 4
  apse        | "Apse"       | 3
}
