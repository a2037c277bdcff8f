// The server's half of site/src/confirming.stet.
import calls

// A screen follows other people's changes, so it may show one that the person hasn't noticed.
// `known` is what it showed when they opened it, or were last told to look again.
pub fn check_known<T: Equal>(known: T?, current: T) {
  if known is some(value) and value != current {
    fail calls.invalid(
      "That wasn't saved, because this has changed since you opened it. Please check it and try again."
    ).with_code("changed_elsewhere")
  }
}
