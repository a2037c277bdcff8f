// The steps between the code, which works on unnamed `Peer`s, and the brief, which speaks of the
// saved courses.
part of reports

spec fn as_peer(counted: Released) -> Peer {
  Peer { profile: counted.profile, ratings: counted.ratings }
}

// Whether `others` is every course in the pool that another instructor teaches.
pub spec fn are_peers(others: [Peer], pool: [Released], own: Record) -> Bool {
  others == pool.filter(it => it.owner != own.owner).map(as_peer)
}

spec fn is_group(chosen: Group?, pool: [Released], own: Record) -> Bool {
  chosen?.breadth == brief.breadth(pool, own)
    and if chosen is some(group) {
      group.peers == brief.group(pool, own, group.breadth).map(as_peer)
    }
}

spec fn alike(others: [Peer], profile: Profile, breadth: Breadth) -> List<Peer> {
  others.filter(it => brief.are_alike(it.profile, profile, breadth))
}

// Taking off the names first, and then matching, finds the same courses as matching first.
proof fn filters_commute(saved: [Released], own: Record, breadth: Breadth) {
  claim alike(saved.filter(it => it.owner != own.owner).map(as_peer), own.course.profile, breadth)
    == saved
      .filter(
        it => it.owner != own.owner and brief.are_alike(it.profile, own.course.profile, breadth)
      )
      .map(as_peer)

  if saved.size > 0 { filters_commute(saved[..saved.size - 1], own, breadth) }
}

proof fn groups_agree(others: [Peer], pool: [Released], own: Record, breadth: Breadth) {
  require are_peers(others, pool, own)
  claim alike(others, own.course.profile, breadth) == brief.group(pool, own, breadth).map(as_peer)
  claim alike(others, own.course.profile, breadth).size == brief.group(pool, own, breadth).size

  filters_commute(pool, own, breadth)
}

// The group that's chosen among the unnamed courses is the one that the brief asks for.
proof fn choice_agrees(others: [Peer], pool: [Released], own: Record, chosen: Group?) {
  require are_peers(others, pool, own)
  require comparison.choose_group(own.course.profile, others) returns _
  require comparison.choose_group(own.course.profile, others) == chosen
  claim is_group(chosen, pool, own)

  groups_agree(others, pool, own, :exact)
  groups_agree(others, pool, own, :any_level)
  groups_agree(others, pool, own, :any_level_or_size)
  spec profile = own.course.profile
  prove alike(others, profile, :exact) == others.filter(it => it.profile == profile)
  prove alike(others, profile, :any_level) == others.filter(
    it => it.profile.compulsion == profile.compulsion and it.profile.size == profile.size
  )
  prove alike(others, profile, :any_level_or_size)
    == others.filter(it => it.profile.compulsion == profile.compulsion)
}

proof fn scores_agree(chosen: Group?, pool: [Released], own: Record) {
  require is_group(chosen, pool, own)
  claim if chosen is some(group) {
    every question: Question {
      group.peers.map(peer => brief.score(peer.ratings, question))
        == brief.group(pool, own, group.breadth).map(it => brief.score(it.ratings, question))
    }
  }
}

// Whether the summary is right, whichever pool `others` was made from.
spec fn summarizes(shown: Summary, own: Record, others: [Peer]) -> Bool {
  every pool: List<Released> {
    if are_peers(others, pool, own) { is_summary(shown, pool, own) }
  }
}
