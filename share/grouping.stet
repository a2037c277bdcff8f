// How far a comparison has been widened, from the narrowest to the widest.
pub type Breadth = exact | any_level | any_level_or_size

// A group needs this many of other instructors' courses.
pub const least_group_size = 5

// What came of a comparison, in a word or two. It has no breadth if every group was too small.
pub table outcome_label(breadth: Breadth?) -> Str {
  some(:exact)             => "Exact match"
  some(:any_level)         => "Level dropped"
  some(:any_level_or_size) => "Level and size dropped"
  none                     => "No standing"
}
