// How far a comparison has been widened, from the narrowest to the widest.
pub type Breadth = exact | any_level | any_level_or_size

// A group needs this many of other instructors' courses.
pub const least_group_size = 5
