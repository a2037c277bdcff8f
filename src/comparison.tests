import ./helpers/fixtures { seminar, taught_by }

fn peers(count: Int, profile: Profile) -> List<Peer> {
  List.filled(count, Peer { profile, ratings: taught_by("bo", "ANY 100").ratings })
}

// The breadth and size of a seminar's group, among this many courses of each kind. There are always
// plenty that differ only in being required, and those must never be used.
fn chosen(alike: Int, other_level: Int, other_size: Int) -> (Breadth, Int)? {
  others = peers(9, Profile { ..seminar, compulsion: :required })
    + peers(other_size, Profile { ..seminar, size: :large })
    + peers(alike, seminar)
    + peers(other_level, Profile { ..seminar, level: :graduate })
  group = try choose_group(seminar, others)
  (group.breadth, group.peers.size)
}

test "five matches are enough" { expect chosen(5, 9, 9) == some((:exact, 5)) }

test "level is dropped first, even if dropping size would find more" {
  expect chosen(4, 1, 9) == some((:any_level, 5))
}

test "size is dropped next" { expect chosen(2, 2, 1) == some((:any_level_or_size, 5)) }

test "compulsion is never dropped" {
  expect chosen(2, 1, 1) is none
  expect choose_group(seminar, []) is none
}
