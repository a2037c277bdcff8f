// The survey's questions, and the totals of their answers.

pub table Question | label: Str     | wording: Str {
  overall          | "Overall"      | "Overall, this was an excellent course."
  teaching         | "Teaching"     | "The instructor explained things clearly."
  organization     | "Organization" | "The course was well organized."
  feedback         | "Feedback"     | "The feedback on my work helped me learn."
}

pub type Count = Int where 0 <= it <= 1_000_000, "Enter a number from 0 to 1,000,000."

// How many students gave each answer to a question, from 1 (strongly disagree) to 5 (strongly
// agree).
pub data Tally { ones: Count, twos: Count, threes: Count, fours: Count, fives: Count }
  where ones + twos + threes + fours + fives > 0, "Each question needs at least one answer."

pub fn Tally.counts(self) -> List<Count> { [@ones, @twos, @threes, @fours, @fives] }
pub fn Tally.answers(self) -> Int { @ones + @twos + @threes + @fours + @fives }

pub data Ratings { overall: Tally, teaching: Tally, organization: Tally, feedback: Tally }

pub fn Ratings.tally(self, question: Question) -> Tally {
  match question {
    :overall => @overall
    :teaching => @teaching
    :organization => @organization
    :feedback => @feedback
  }
}

// An average in hundredths, so 4.25 is 425. Courses are compared by this, and not by the exact
// average, so two that are shown with the same number always tie.
pub type Score = Int where 100 <= it <= 500

pub fn Tally.score(self) -> Score {
  spec given = @ones + @twos + @threes + @fours + @fives
  spec total = 100 * @ones + 200 * @twos + 300 * @threes + 400 * @fours + 500 * @fives

  // It's the nearest hundredth to the exact average, and a half goes up.
  claim -given <= 2 * (total - result * given) < given

  points = @ones + 2 * @twos + 3 * @threes + 4 * @fours + 5 * @fives
  (200 * points + @answers()) / (2 * @answers())
}

pub fn score_text(score: Int) -> Text { "{score / 100}.{(score % 100).zero_pad(2)}" }

expect Tally { ones: 1, twos: 0, threes: 0, fours: 1, fives: 1 }.score() == 333
expect Tally { ones: 0, twos: 0, threes: 0, fours: 7, fives: 1 }.score() == 413
expect score_text(405) == "4.05"
