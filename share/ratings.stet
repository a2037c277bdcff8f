// The survey's questions, and the totals of their answers.

pub table Question | label: Str     | wording: Str {
  overall          | "Overall"      | "Overall, this was an excellent course."
  teaching         | "Teaching"     | "The instructor explained things clearly."
  organization     | "Organization" | "The course was well organized."
  feedback         | "Feedback"     | "The feedback on my work helped me learn."
}

pub type Count = Int where 0 <= it <= 1_000_000, "Enter a number from 0 to 1,000,000."

// How many students gave each answer to a question, from 1 (strongly disagree) to 5 (strongly
// agree).
pub data Tally { ones: Count, twos: Count, threes: Count, fours: Count, fives: Count }
  where ones + twos + threes + fours + fives > 0, "Each question needs at least one answer."

pub fn Tally.answers(self) -> Int { @ones + @twos + @threes + @fours + @fives }

pub data Ratings { overall: Tally, teaching: Tally, organization: Tally, feedback: Tally }

pub fn Ratings.tally(self, question: Question) -> Tally {
  match question {
    :overall => @overall
    :teaching => @teaching
    :organization => @organization
    :feedback => @feedback
  }
}
