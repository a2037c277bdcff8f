// Stops a confirmation once if what it's about has changed, so that the person looks again. The
// server's half is src/confirming.stet.
//
// `calls.deciding_on` won't do. It takes whatever comes with the answer to a mutation for the
// person's own change, even if that mutation was a sign-in or was lost.
import calls { Seen }

// Declare this in the view that shows `shown`.
pub helper confirming<T: Owned + Copy + Equal>(shown: T) {
  // What the view opened with, or showed when the person was last told to look again.
  var known = shown
  var is_told = false

  // `send` can't do this itself, since it only has `shown` as it was at the press.
  task catch_up {
    run while @is_told

    @known = shown
    @is_told = false
  }

  // `request` is given what's shown and what's known, for its mutation to pass to
  // `confirming.check`. Leaving that to the server also keeps Stet's guard against a double press.
  pub fn send<R: Owned>(request: fn(Seen<T>, T) -> R fails calls.CallError) -> R {
    // allow(unchecked-edit): no refresh changes `known`.
    await request(Seen.of(shown), copy @known) catch refusal {
      if refusal.code == "changed_elsewhere" {
        @is_told = true
      } else if refusal.kind is :invalid {
        // Stet may have told them to check, since an earlier press was saved.
        @known = shown
      }

      fail refusal
    }
  }
}
