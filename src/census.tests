import ../share/course { Profile }
import ./comparison { Peer }
import ./fixtures { taught_by }

type Teacher = ann | bo | cy
type Copies = Int where 1 <= it <= 5

test "the census agrees with each course's own report" (batches: List<(Teacher, Profile, Copies)>) {
  var records = List<Record>(), census = Census()
  for (teacher, profile, copies) in batches {
    record = Record {
      owner: teacher.name,
      course: taught_by(teacher.name, "ANY 100", profile: profile),
    }

    for _ in 0..copies {
      census.add(record)
      records.push(record)
    }
  }

  for record in records {
    others = records.filter(it => it.owner != record.owner)
    peers = others.map(it => Peer { profile: it.course.profile, ratings: it.course.ratings })
    expect census.breadth_for(record)
      == comparison.choose_group(record.course.profile, peers)?.breadth
  }
}
