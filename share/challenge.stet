// What people write in a challenge, and in the ruling on it.

pub type Reason = Text
  where not it.is_blank() and it.char_count() <= 1_000, "Give a reason, in up to 1,000 characters."

pub table Verdict | label: Str {
  upheld          | "Upheld"
  rejected        | "Rejected"
}
