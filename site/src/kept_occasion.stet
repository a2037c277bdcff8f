// The Occasion of a form or a button that stays on the screen. Pressing it again after lost replies
// only repeats the request, until the Occasion is renewed.
import calls { CallError }
import page

// A view gets a new one each time that it appears, which is all that a dialog needs. Any other view
// renews it, and draws its control anew, as by giving it `value` as its key. It can do so at once,
// or `note` the failure and wait until `renew_when` is true.
pub helper kept_occasion(renew_when: Bool = false) {
  pub var value = page.uuid()

  // Whether the next press would repeat one that may have been saved.
  pub var is_unanswered = false

  task renew_in_time {
    run while @is_unanswered and renew_when

    renew()
  }

  pub fn note(error: CallError) {
    if error.kind is :uncertain { @is_unanswered = true }
  }

  pub fn renew() {
    @value = page.uuid()
    @is_unanswered = false
  }
}
