import ../share/course { Season, Term }
import ./comparison { Peer }
import ./helpers/fixtures { taught_by }

type Teacher = ann | bo | cy
type Copies = Int where 1 <= it <= 5
type Stage = unreleased | released | changed_from(Profile) | deleted

test "the census agrees with each course's own report" (
  batches: List<(Teacher, Profile, Season, Stage, Copies)>,
) {
  var courses = List<(Text, Record)>(), released = List<(Text, Released)>()
  for batch, (teacher, profile, season, stage, copies) in batches {
    term = Term { season, year: 2026 }
    record = Record {
      owner: teacher.name,
      course: taught_by(teacher.name, "ANY 100", profile: profile, term: term),
    }

    var counted = record.as_released()
    if stage is :changed_from(was) { counted.profile = was }
    for i in 0..copies {
      if stage is not :deleted { courses.push(("{batch}.{i}", record)) }
      if stage is not :unreleased { released.push(("{batch}.{i}", counted)) }
    }
  }

  expect breadths(courses, released) == courses.map(((id, record)) => {
    term = record.course.term
    var pool = released.map(it => it.1).filter(it => it.term.number() <= term.number())
    if not released.any(it => it.0 == id) {
      pool.retain(it => it.term != term)
      pool.append(courses.map(it => it.1.as_released()).filter(it => it.term == term))
    }

    others = pool.filter(it => it.owner != record.owner)
    peers = others.map(it => Peer { profile: it.profile, ratings: it.ratings })
    comparison.choose_group(record.course.profile, peers)?.breadth
  })
}
