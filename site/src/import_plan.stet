// What an import will do with each row of a file.
import fields
import ../../share/course { Class, Course }
import ../../src/imports { Outcome }
import ./course_sheet { SheetRow }

// The rows that need attention sort first.
pub table Status | label: Str {
  problem        | "Problem"
  ready          | "Ready"
  skipped        | "Skipped"
}

pub data PlanRow { number: Int, code: Text, title: Text, term: Text, status: Status, note: Text }

pub PlanRow is fields.Fields

pub data Plan { rows: List<PlanRow> = [], ready: List<Course> = [] }

pub fn readable_courses(sheet: [SheetRow]) -> List<Course> {
  sheet.filter_map(row => if row.reading is :course(found) { some(found) } else { none })
}

pub fn unreadable_classes(sheet: [SheetRow]) -> List<Class> {
  sheet.filter_map(row => if row.reading is :unreadable(_) { row.class() } else { none })
}

// `outcomes` is the server's answer for the sheet's readable courses.
pub fn Plan.new(sheet: [SheetRow], outcomes: [Outcome]) -> Plan {
  var plan = Plan {}, next = 0
  for row in sheet {
    (status, note) = match row.reading {
      :unreadable(why) => (Status.problem, Text(why))
      :course(found) => {
        outcome = outcomes[next]
        next += 1
        if outcome is :ready { plan.ready.push(found) }
        explain(outcome)
      }
    }

    SheetRow { number, code, title, term, .. } = row
    plan.rows.push(PlanRow { number, code, title, term, status, note })
  }

  plan
}

table explain(outcome: Outcome) -> (Status, Text) {
  :ready               => (:ready, "")
  :already_entered     => (:skipped, "It has already been entered.")
  :entered_differently => (:problem, "It has been entered with other details. Edit it under All courses.")
  :repeated            => (:problem, "Another row has this code and term. Give each section its own code.")
  :own                 => (:problem, "You teach this course, so another analyst has to enter it.")
}

pub fn Plan.count(self, status: Status) -> Int { @rows.count(row => row.status == status) }
