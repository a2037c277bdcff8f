// Says which courses a report compares with, and why.
import icons { Icon }
import ../../src/reports { Report }
import ../../share/grouping { Breadth }
import ./wording { group_name }

pub view GroupNotice(report: Report) {
  live size = report.attempts.last()?.matches else 0
  live profile = report.course.profile

  <div
    class="alert group-notice"
    class.primary={report.breadth == :exact}
    class.warning={report.breadth != :exact}
  >
    <Icon name={icons.info}/>
    <p>
      if report.breadth is some(breadth) {
        <strong>"Compared with {@size.with_commas()} {group_name(@profile, breadth)}. "</strong>
        {reason(breadth)}
      } else {
        <strong>"There's no standing for this course. "</strong>
        "Even with level and size dropped, other instructors have {@size.with_noun("{@profile.compulsion.name} course", "{@profile.compulsion.name} courses")}, and a comparison needs five."
      }
    </p>
  </div>
}

table reason(breadth: Breadth) -> Str {
  :exact             => "They match this one in size, level and compulsion."
  :any_level         => "Level was dropped, because fewer than five courses match this one exactly."
  :any_level_or_size => "Level and then size were dropped, because fewer than five courses of this size match at any level."
}

table step_name(breadth: Breadth) -> Str {
  :exact             => "Same size, level and compulsion"
  :any_level         => "Same size and compulsion"
  :any_level_or_size => "Same compulsion"
}

pub view GroupSteps(report: Report) {
  <div class="card stack">
    <h2>"How the group was chosen"</h2>
    <ol class="steps">
      for breadth in Breadth.all {
        attempt = report.attempts.first_where(it => it.breadth == breadth)
        is_used = report.breadth == breadth
        <li class.used={is_used} class.muted={attempt is none}>
          <span>{step_name(breadth)}</span>
          <small>
            if attempt is some(tried) {
              "{tried.matches.with_noun("course", "courses")}: {if is_used { "used" } else { "too few" }}"
            } else {
              "Not needed"
            }
          </small>
        </li>
      }
    </ol>
    <small class="muted">
      "The first group with five or more courses is used. "
      if report.is_own {
        "Your own courses never count."
      } else {
        "{report.course.instructor.name}'s own courses never count."
      }
    </small>
  </div>
}
