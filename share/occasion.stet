// If a call's replies are lost, Stet takes the same call from that screen for another try at it,
// and answers with the first one's reply. By then a colleague may have undone its work. So a
// mutation that can be undone also takes an Occasion, which it ignores.
//
// When someone asks afresh, the page passes a new one, from `page.uuid()`. They have to press a
// newly drawn button or form too, or Stet stops them once to say that the earlier try was saved.
pub type Occasion = Text
