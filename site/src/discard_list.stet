// The courses that a discard's screen lists, a page at a time, and the discard of just those.
import calls
import extra/data_table { Query }
import ../../share/course { Term }
import ../../src/discards { Confirmation }
import ./confirming { confirming }

// `planned` is from the screen's other query. Either may have news that the other has missed.
pub helper discard_list(term: Term, planned: Confirmation) {
  pub var query = Query { page_size: 50 }
  live page = Server.discards.list(term, @query)
  pub live rows = @page?.rows

  // What's confirmed is what came with the rows.
  live listed = @page?.confirmation else planned
  pub live count = @listed.count

  // If the two differ, the list is the older one just if the plan has changed since the list came.
  var planned_when_listed = planned
  pub live is_behind = planned != @listed and planned != @planned_when_listed

  task note_arrival {
    restart on @page

    @planned_when_listed = planned
  }

  // Being told that the list is behind counts as being told of the change.
  live confirmer = confirming(if @is_behind { planned } else { @listed })

  pub fn turn_to(other: Query) { @query = other }

  // Returns how many courses went.
  pub fn discard() -> Int {
    await @confirmer.send((shown, known) => {
      if @is_behind {
        fail calls.invalid("The list was out of date, so this discarded nothing.")
          .with_code("changed_elsewhere")
      }

      await Server.discards.discard(term, shown, known)
    })
  }
}
