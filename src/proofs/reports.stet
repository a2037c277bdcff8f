// The steps between the code, which works on unnamed `Peer`s, and the brief, which speaks of the
// saved courses.
part of reports

spec fn as_peer(entry: (Text, Record)) -> Peer {
  Peer { profile: entry.1.course.profile, ratings: entry.1.course.ratings }
}

// Whether `others` is every course that another instructor teaches.
pub spec fn are_peers(others: [Peer], db: State, own: Record) -> Bool {
  others == db.saved_courses().filter(entry => entry.1.owner != own.owner).map(as_peer)
}

spec fn is_group(chosen: Group?, db: State, own: Record) -> Bool {
  chosen?.breadth == brief.breadth(db, own)
    and if chosen is some(group) {
      group.peers == brief.group(db, own, group.breadth).map(as_peer)
    }
}

spec fn alike(others: [Peer], profile: Profile, breadth: Breadth) -> List<Peer> {
  others.filter(it => brief.are_alike(it.profile, profile, breadth))
}

// Taking off the names first, and then matching, finds the same courses as matching first.
proof fn filters_commute(saved: [(Text, Record)], own: Record, breadth: Breadth) {
  claim alike(
    saved.filter(entry => entry.1.owner != own.owner).map(as_peer),
    own.course.profile,
    breadth,
  )
    == saved
      .filter(
        entry => entry.1.owner != own.owner
          and brief.are_alike(entry.1.course.profile, own.course.profile, breadth)
      )
      .map(as_peer)

  if saved.size > 0 { filters_commute(saved[..saved.size - 1], own, breadth) }
}

proof fn groups_agree(others: [Peer], db: State, own: Record, breadth: Breadth) {
  require are_peers(others, db, own)
  claim alike(others, own.course.profile, breadth) == brief.group(db, own, breadth).map(as_peer)
  claim alike(others, own.course.profile, breadth).size == brief.group(db, own, breadth).size

  filters_commute(db.saved_courses(), own, breadth)
}

// The group that's chosen among the unnamed courses is the one that the brief asks for.
proof fn choice_agrees(others: [Peer], db: State, own: Record, chosen: Group?) {
  require are_peers(others, db, own)
  require comparison.choose_group(own.course.profile, others) returns _
  require comparison.choose_group(own.course.profile, others) == chosen
  claim is_group(chosen, db, own)

  groups_agree(others, db, own, :exact)
  groups_agree(others, db, own, :any_level)
  groups_agree(others, db, own, :any_level_or_size)
  spec profile = own.course.profile
  prove alike(others, profile, :exact) == others.filter(it => it.profile == profile)
  prove alike(others, profile, :any_level) == others.filter(
    it => it.profile.compulsion == profile.compulsion and it.profile.size == profile.size
  )
  prove alike(others, profile, :any_level_or_size)
    == others.filter(it => it.profile.compulsion == profile.compulsion)
}

proof fn scores_agree(chosen: Group?, db: State, own: Record) {
  require is_group(chosen, db, own)
  claim if chosen is some(group) {
    every question: Question {
      group.peers.map(peer => brief.score(peer.ratings, question))
        == brief.group(db, own, group.breadth)
          .map(entry => brief.score(entry.1.course.ratings, question))
    }
  }
}

// Whether the summary is right, whichever saved courses `others` was made from.
spec fn summarizes(shown: Summary, own: Record, others: [Peer]) -> Bool {
  every db: State {
    if are_peers(others, db, own) { is_summary(shown, db, own) }
  }
}
