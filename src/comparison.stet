// Chooses the courses that a course is compared with.
import ../share/course { Profile }
import ../share/grouping { Breadth, least_group_size }
import ../share/ratings { Ratings }

// Someone else's course, with nothing that names it. This is all that a comparison is given.
pub data Peer { profile: Profile, ratings: Ratings }

pub data Group { breadth: Breadth, peers: List<Peer> }

// The group for a course with this profile, or none if even the widest is too small.
pub fn choose_group(profile: Profile, others: [Peer]) -> Group? {
  spec widest = others.filter(it => it.profile.compulsion == profile.compulsion)
  spec wider = others.filter(
    it => it.profile.compulsion == profile.compulsion and it.profile.size == profile.size
  )
  spec closest = others.filter(it => it.profile == profile)

  // It's the narrowest group that has five, with every course that belongs in it.
  claim if closest.size >= 5 {
    result is some(group) and group.breadth is :exact and group.peers == closest
  } else if wider.size >= 5 {
    result is some(group) and group.breadth is :any_level and group.peers == wider
  } else if widest.size >= 5 {
    result is some(group) and group.breadth is :any_level_or_size and group.peers == widest
  } else {
    result is none
  }

  // Nobody is ranked among a handful, and no required course is ranked against an elective.
  claim if result is some(group) {
    group.peers.size >= 5
      and every peer in group.peers { peer.profile.compulsion == profile.compulsion }
  }

  breadth = try narrowest(it => matches(profile, it, others).size)
  Group { breadth, peers: matches(profile, breadth, others) }
}

// The first breadth that has enough courses, given how many each one has.
pub fn narrowest(count_at: fn(Breadth) -> Int) -> Breadth? {
  Breadth.all.first_where(breadth => count_at(breadth) >= least_group_size)
}

pub fn matches(profile: Profile, breadth: Breadth, others: [Peer]) -> List<Peer> {
  others.filter(peer => likeness(peer.profile, breadth) == likeness(profile, breadth))
}

// What still counts of a profile at some breadth. Courses match when theirs are equal.
pub data Likeness { compulsion: course.Compulsion, size: course.SizeBand?, level: course.Level? }

pub fn likeness(profile: Profile, breadth: Breadth) -> Likeness {
  Profile { size, level, compulsion } = profile
  match breadth {
    :exact => Likeness { compulsion, size, level }
    :any_level => Likeness { compulsion, size, level: none }
    :any_level_or_size => Likeness { compulsion, size: none, level: none }
  }
}
