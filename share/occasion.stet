// If a call's replies are lost, Stet takes the same call from that screen for another try at it,
// and answers with the first one's reply. By then a colleague may have undone its work. So a
// mutation that can be undone also takes an Occasion, which it ignores, and the page passes a new
// one when someone asks afresh. They have to press a newly drawn button or form too, or Stet stops
// them once to say that the earlier try was saved.
//
// The page gets an Occasion in one of two ways:
// - `page.uuid()` at each press, if the control goes once its work is done, as a menu's item and
//   "Confirm and release" do. Whenever it's back, it's newly drawn and the request is a new one.
// - site/src/kept_occasion.stet, if the control stays. Pressing it again may then be only a repeat.
//
// Two kinds of mutation take none:
// - Deleting, discarding, withdrawing and ruling say by id what they're about. An id is never used
//   again, so the same call can't be a new request.
// - `courses.add` can be undone, but its form never starts over, so the same call from it is always
//   a repeat. That leads to the course's report, which says if the course has been deleted.
pub type Occasion = Text
