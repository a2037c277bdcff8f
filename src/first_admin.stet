// Adds the admin whom ADMIN_EMAIL, ADMIN_PASSWORD and ADMIN_NAME give, as the server starts.
import settings
import unicode
import server/members
import ../share/course { Address, PersonName }
import ./roles { Role }
import ./state { database }

// The name for an admin whom `add` adds.
pub fn read_name() -> PersonName {
  given = unicode.trim(settings.text("ADMIN_NAME") else "")
  if given.is_empty() { return "Admin" }
  PersonName.of(given) else fail settings.invalid("ADMIN_NAME", "use up to 100 characters")
}

// An earlier build may have added an admin at an address that's now refused, and they stay.
pub fn check_address() {
  given = Text((settings.text("ADMIN_EMAIL") else "").trim())
  if given.is_empty() or Address.of(given) is not none { return }
  if database.members().by_name(given) is none {
    fail settings.invalid(
      "ADMIN_EMAIL",
      "use an address that a course could be entered under, such as ada@example.edu, with no accents",
    )
  }
}

// If the role went to whoever joined first, a stranger could take over a new server. If no admin
// can sign in, a new ADMIN_EMAIL adds another, who can then disable the old ones.
pub fn add(name: PersonName) {
  members.add_admin_from_env_with(
    "ADMIN_EMAIL",
    "ADMIN_PASSWORD",
    database,
    Role.admin.rank(),
    (draft, admin) => { draft.state.put_person(admin.id, name, admin.name) },
  )
}
