import test_tabs { open_tab }
import server/scenarios { checkpoint, start, wait }
import ./main { play, play_unstarted }
import ./people
import ./helpers/challenging { raised, ruling }
import ./helpers/earlier_builds { before_resending, play_on_saved }
import ./helpers/fixtures { Place, address_with, taught_by }
import ./helpers/office_work { enter_and_release }
import ./helpers/users { joined, sign_in_by_form, signed_in }

with scenarios

// ## ADMIN_EMAIL

test "the server won't add an admin at josé@example.com, and says which setting is wrong" {
  play_unstarted(["ADMIN_EMAIL=josé@example.com", "ADMIN_PASSWORD=a-password"], () => {
    since = checkpoint()
    start([])
    wait(5s)
    expect since.exit_codes() == [2] and since.was_logged("ADMIN_EMAIL: use an address")
    start(["ADMIN_EMAIL=admin@example.com"])
    wait(5s)
    expect signed_in("admin").send(Server.people.list()).map(it => it.email)
      == ["admin@example.com"]
  })
}

test "the server starts with a new ADMIN_EMAIL just if a course could be entered under it" (
  c: Char,
  place: Place,
) {
  address = address_with(c, place)
  play(() => {
    since = checkpoint()
    start(["ADMIN_EMAIL={address}"])
    is_usable = Address.of(address) is not none
    expect since.was_logged("ADMIN_EMAIL: use an address") != is_usable
    expect since.exit_codes().has(2) != is_usable
    start(["ADMIN_EMAIL=admin@example.com"])

    // Stet itself adds nobody, with a warning, if the setting has a space around it.
    is_added = is_usable and address == address.trim()
    expect signed_in("admin").send(Server.people.list()).size == if is_added { 2 } else { 1 }
  })
}

test "an account that already has an address that no course could have signs in" with test_tabs {
  play_on_saved(before_resending, () => {
    start([each("ADMIN_EMAIL=josé@example.com", "ADMIN_EMAIL=JOSÉ@example.com")])
    tab = open_tab("/")
    sign_in_by_form(tab, "josé", "a-password")
    expect tab.is_visible("Account menu")
  })
}

// ## ADMIN_NAME

// Restarts the server with these settings for an admin.
fn start_with_admin(account: Str, name: Str) {
  start(["ADMIN_EMAIL={account}@example.com", "ADMIN_NAME={name}"])
}

test "an admin signs rulings with the ADMIN_NAME that they were added with" with test_tabs {
  play(() => {
    start_with_admin("rae", "Rae Okoro")
    (rae, ann) = (signed_in("rae"), joined("ann"))
    id = enter_and_release(rae, taught_by("ann", "BIO 301"))
    rae.send(ruling(id, raised(ann, id), :upheld))
    expect ann.open_tab("/reports/{id}").is_visible("Upheld by Rae Okoro on Mar 1, 2027")
    start_with_admin("rae", "Someone Else")
    expect ann.open_tab("/reports/{id}").is_visible("Upheld by Rae Okoro on Mar 1, 2027")
  })
}

table Setting | given: Text     | shown: Text {
  plain       | "Rae Okoro"     | "Rae Okoro"
  padded      | " Zoë Ng "      | "Zoë Ng"
  longest     | "é".repeat(100) | "é".repeat(100)
  empty       | ""              | "Admin"
  blank       | " \t\u{a0}"     | "Admin"
}

type Starts = List<(Bool, Setting)> where 1 <= it.size <= 4

test "each admin keeps the name that the start which added them gave" (starts: Starts) {
  play(() => {
    var names = Map<Text, Text>()
    names["admin@example.com"] = "Admin"
    for (is_rae, setting) in starts {
      account = if is_rae { "rae" } else { "zoe" }
      start_with_admin(account, setting.given)
      _ = names.get_or_insert("{account}@example.com", setting.shown)
      expect Map.of(signed_in(account).send(Server.people.list()), it => (it.email, it.name))
        == names
    }
  })
}

test "the server won't start with an ADMIN_NAME that's too long for a name" {
  play(() => {
    since = checkpoint()
    start_with_admin("rae", "é".repeat(101))
    expect since.exit_codes().last() == 2
    expect since.was_logged("ADMIN_NAME: use up to 100 characters")
  })
}
