// How groups and standings are put into words, wherever they're shown.
import ../../share/course { Profile }
import ../../share/grouping { Breadth }
import ../../src/standing { Band, Standing }

// Describes a group's courses, as in "small advanced elective courses".
pub fn group_name(profile: Profile, breadth: Breadth) -> Text {
  (size, level, compulsion) = (profile.size.name, profile.level.name, profile.compulsion.name)
  match breadth {
    :exact => "{size} {level} {compulsion} courses"
    :any_level => "{size} {compulsion} courses of any level"
    :any_level_or_size => "{compulsion} courses of any level or size"
  }
}

pub fn standing_sentence(found: Standing) -> Text {
  sides = [(found.lower, "scored lower"), (found.same, "tied"), (found.higher, "scored higher")]
  var parts = sides
    .filter(((count, _)) => count > 0)
    .map(((count, side)) => Text("{count.with_commas()} {side}"))
  last = parts.pop() else panic("a group is never empty")
  rest: Text = if parts.is_empty() { "all" } else { "{parts.join(", ")} and" }
  "Of {found.group_size.with_commas()} other courses, {rest} {last}."
}

pub view BandBadge(band: Band) {
  match band {
    :higher_than_most => <span class="badge success">"Higher than most"</span>
    :middle => <span class="badge">"In the middle"</span>
    :lower_than_most => <span class="badge warning">"Lower than most"</span>
  }
}
