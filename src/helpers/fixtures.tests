// Courses for tests to enter.
import ../../share/course { Course, Instructor, Profile, Term }
import ../../share/ratings { Ratings, Tally }

pub const seminar = Profile { size: :small, level: :advanced, compulsion: :elective }
pub const lecture = Profile { ..seminar, size: :large }
pub const spring = Term { season: :spring, year: 2026 }
pub const fall = Term { season: :fall, year: 2026 }
pub const winter = Term { season: :winter, year: 2027 }

// A hundred answers whose average is `hundredths` / 100.
pub fn tally_of(hundredths: Int) -> Tally {
  var counts = [0; 6]
  counts[hundredths / 100 - 1] = 100 - hundredths % 100
  counts[hundredths / 100] = hundredths % 100
  Tally { ones: counts[0], twos: counts[1], threes: counts[2], fours: counts[3], fives: counts[4] }
}

// A course that has the same average for every question.
pub fn taught_by(
  name: Str,
  code: Str,
  hundredths: Int = 400,
  profile: Profile = seminar,
  term: Term = fall,
) -> Course {
  tally = tally_of(hundredths)
  Course {
    code,
    title: "Topics in {code}",
    term,
    instructor: Instructor { name: "Dr. {name}", email: "{name}@example.com" },
    profile,
    ratings: Ratings { overall: tally, teaching: tally, organization: tally, feedback: tally },
  }
}

pub type Part = size | level | compulsion

pub fn with_part(base: Profile, changed: Part, source: Profile) -> Profile {
  match changed {
    :size => Profile { ..base, size: source.size }
    :level => Profile { ..base, level: source.level }
    :compulsion => Profile { ..base, compulsion: source.compulsion }
  }
}

// Where an odd character is put in an address.
pub type Place = local_part | domain | end

pub fn address_with(c: Char, place: Place) -> Text {
  match place {
    :local_part => "jos{c}e@example.com"
    :domain => "jose@ex{c}ample.com"
    :end => "jose@example.com{c}"
  }
}
