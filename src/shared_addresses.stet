// Finds the addresses that courses give under more than one name. Whoever has such an address may
// be about to get a colleague's report.
import fields
import extra/text_order
import ../share/course { Term }
import ./records { Record }

pub data Link { key id: Text, code: Text }

// One of an address's names, as it was first spelled, and the term's courses under it.
pub data Holder { address: Text, name: Text, courses: List<Link> = [] }

pub Holder is fields.Fields

// Each name of each address in this term that has several among all the `courses`.
pub fn holders(courses: [(Text, Record)], term: Term) -> List<Holder> {
  var by_address = Map<Text, List<Int>>()
  for at, (_, record) in courses { by_address.get_or_insert(record.owner, []).push(at) }

  var found = List<Holder>()
  for address, places in by_address {
    if places.size == 1 or not places.any(at => courses[at].1.course.term == term) { continue }
    var by_name = Map<Text, Holder>()
    for at in places {
      (id, Record { course: entered, .. }) = courses[at]
      name = entered.instructor.name
      edit holder = by_name.get_or_insert(entered.instructor.name_key(), Holder { address, name })
      if entered.term == term { holder.courses.push(Link { id, code: entered.code }) }
    }

    if by_name.size > 1 { found.append(by_name.values()) }
  }

  for edit holder in found { text_order.sort_by(edit holder.courses, it => it.code) }
  found.sorted_by(it => it.address[..])
}
