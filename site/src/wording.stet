// How groups and standings are put into words, wherever they're shown.
import ../../share/course { Profile }
import ../../share/grouping { Breadth }
import ../../src/standing { Band, Standing }

// Describes a group's courses, as in "small advanced elective courses".
pub fn group_name(profile: Profile, breadth: Breadth) -> Text {
  (size, level, compulsion) = (profile.size.name, profile.level.name, profile.compulsion.name)
  match breadth {
    :exact => "{size} {level} {compulsion} courses"
    :any_level => "{size} {compulsion} courses of any level"
    :any_level_or_size => "{compulsion} courses of any level or size"
  }
}

pub fn standing_sentence(found: Standing) -> Text {
  total = found.others.size
  if found.lower == total { return "Higher than all {total} other courses." }
  if found.higher == total { return "Lower than all {total} other courses." }
  if found.same == total { return "Tied with all {total} other courses." }
  ties: Text = if found.same > 0 { ", tied with {found.same}" } else { "" }
  "Higher than {found.lower}{ties} and lower than {found.higher} of {total} other courses."
}

pub view BandBadge(band: Band) {
  match band {
    :higher_than_most => <span class="badge success">"Higher than most"</span>
    :middle => <span class="badge">"In the middle"</span>
    :lower_than_most => <span class="badge warning">"Lower than most"</span>
  }
}
