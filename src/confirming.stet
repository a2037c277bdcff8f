// Stops a confirmation once if what it's about has changed, so that the person looks again. The
// page's half is site/src/confirming.stet.
import calls { Seen }
import codec
import json { Json }
import sha256
import ./records { Waiting }

// `shown` is what the screen had at the press, and `message` is the refusal if that's out of date.
//
// A screen follows other people's changes, so it may also show one that the person hasn't noticed.
// `known` is what it had when they opened it, or were last told to look again. Only a caller that
// has no screen, such as a script, gives none. Give that parameter no default in a mutation, so
// that the page can't forget it.
pub fn check<T: Equal>(shown: Seen<T>, known: T?, current: T, message: Str? = none) {
  shown.check_unchanged(current, message: message)
  if known is some(value) and value != current {
    fail calls.invalid(
      "That wasn't saved, because this has changed since you opened it. Please check it and try again."
    ).with_code("changed_elsewhere")
  }
}

// Stands for waiting courses that are too many to send back. Their ids are in it, so that a late
// request can't take the same file's next import.
pub fn fingerprint<R>(rows: [(Text, R)], as_waiting: pure fn(R) -> Waiting) -> Text {
  var hash = sha256.Sha256()
  for (id, row) in rows {
    hash.add(json.encode(Entry { id, waiting: as_waiting(row) }))
  }

  codec.hex(hash.digest())
}

data Entry { id: Text, waiting: Waiting }

Entry is Json
