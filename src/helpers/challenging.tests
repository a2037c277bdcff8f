// Raises challenges, and rules on them.
import calls { ExportCall, Seen }
import server/scenarios { TestClient }
import ../../share/challenge { Verdict }
import ../../share/course { Profile }
import ../challenges { Request }
import ../reports
import ./fixtures { lecture, seminar }

// Asks for a seminar to be described as a lecture.
pub fn raising(id: Str, reason: Str = "It had 140 students.") -> ExportCall<()> {
  Server.challenges.raise(id, Seen.of(seminar), Request { proposed: lecture, reason }, none)
}

// Raises that challenge, and returns its id.
pub fn raised(instructor: TestClient, id: Str, reason: Str = "It had 140 students.") -> Text {
  instructor.send(raising(id, reason: reason))
  instructor.send(Server.reports.one(id)).cases[0].id
}

pub fn ruling(id: Str, challenge_id: Str, verdict: Verdict) -> ExportCall<()> {
  Server.challenges.rule(id, challenge_id, verdict, "I checked the register.")
}

// Has the instructor ask for this description, and the office rule on that.
pub fn challenge_to(
  instructor: TestClient,
  office: TestClient,
  id: Str,
  proposed: Profile,
  verdict: Verdict,
) {
  described = Seen.of(instructor.send(Server.reports.one(id)).course.profile)
  instructor.send(
    Server.challenges.raise(id, described, Request { proposed, reason: "Look again." }, none)
  )

  office.send(ruling(id, instructor.send(Server.reports.one(id)).cases[0].id, verdict))
}
