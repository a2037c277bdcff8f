// Scenes get their users from `joined`, `signed_in` and `join_by_form`, and from people.tests.
import json
import test_tabs { BrowserTab, css, open_tab }
import server/scenarios {
  Checkpoint, OutgoingCall, Reply, TestClient, anonymous, as_user, becomes_true, checkpoint,
  last_as_reply, start, wait,
}
import ../share/course { Address }
import ./main { play }
import ./people
import ./upgrade { play_before_resending }

// `Server.FILE.NAME(…)` makes the call that the page would. A client's `send` sends it and returns
// the result, or fails as it would on the page. `post_call` returns the whole reply.
pub fn joined(name: Str) -> TestClient {
  since = checkpoint()
  _ = post_join(name, none)
  as_user(name).with_login(post_join(name, mailed_code(name, since)))
}

fn post_join(name: Str, code: Text?) -> Reply {
  anonymous().post_call(Server.account.join(name, "{name}@example.com", "a-password", code))
}

// Returns the code in the newest mail to them, which starts with that or with a link that ends in
// it.
pub fn mailed_code(name: Str, since: Checkpoint) -> Text {
  to_them: Text = "MAIL {name.lower_ascii()}@example.com"
  expect becomes_true(20s, () => not account_mails(since, to_them).is_empty())
  line = copy last_as_reply(account_mails(since, to_them)).body.lines()[0]
  Text(line.cut('#').1 else line)
}

// The news of a release may arrive just as they're joining.
fn account_mails(since: Checkpoint, to_them: Str) -> List<OutgoingCall> {
  since.outgoing_calls(to_them).filter(it => not it.contains("The research office has released"))
}

// The settings in `play` add an admin, who is `signed_in("admin")`.
pub fn signed_in(name: Str) -> TestClient {
  signing_in = Server.account.sign_in("{name}@example.com", "a-password")
  as_user(name).with_login(anonymous().post_call(signing_in))
}

pub fn join_by_form(tab: BrowserTab, name: Str) {
  tab.click("Create an account")
  tab.type("Email", "{name}@example.com")
  tab.type("Name", name)
  tab.type("Password", "a-password")
  since = checkpoint()
  tab.click("Join")
  tab.type("Code", mailed_code(name, since))
  tab.click("Join")
}

pub fn sign_in_by_form(tab: BrowserTab, name: Str, password: Str) {
  tab.type("Email", "{name}@example.com")
  tab.type("Password", password)
  tab.click("Sign in")
}

test "signing in takes the right password, which its owner can change" with scenarios, test_tabs {
  play(() => {
    (_, tab) = (joined("ann"), open_tab("/"))
    sign_in_by_form(tab, "ann", "a-wrong-one")
    expect tab.is_visible("Those details don't match an account.")
    sign_in_by_form(tab, "ann", "a-password")
    tab.visit("/account")
    tab.type("Current password", "a-password")
    tab.type("New password", "another-password")
    tab.click("Change password")
    expect tab.is_visible("Your password has been changed.")
  })
}

test "nobody joins without the code that was mailed to their address" with scenarios {
  play(() => {
    since = checkpoint()
    _ = post_join("ann", none)
    expect post_join("bo", mailed_code("ann", since)).contains("That code is wrong")
    expect anonymous().send(Server.account.sign_in("bo@example.com", "a-password")) fails _
  })
}

// ## Addresses that can't have a course

const address_refusal = "Enter an email address, such as ada@example.edu."

test "joining and inviting refuse an address in the course form's words" with scenarios, test_tabs {
  play(() => {
    (office, visitor, since) = (signed_in("admin").open_tab("/people"), open_tab("/"), checkpoint())
    visitor.click("Create an account")
    visitor.type("Email", "josé@example.com")
    visitor.type("Name", "José")
    visitor.type("Password", "a-password")
    visitor.click("Join")
    office.click("Invite someone")
    office.type("Their name", "José")
    office.type("Their email", "josé@example.com")
    office.click("Invite")
    wait(1m)
    for tab in [visitor, office] { expect tab.texts(css(".field-error")) == [address_refusal] }
    expect since.outgoing_calls("MAIL").is_empty()
  })
}

test "an account that already has such an address signs in" with scenarios, test_tabs {
  play_before_resending(() => {
    start([each("ADMIN_EMAIL=josé@example.com", "ADMIN_EMAIL=JOSÉ@example.com")])
    tab = open_tab("/")
    sign_in_by_form(tab, "josé", "a-password")
    expect tab.is_visible("Account menu")
  })
}

type Place = local_part | domain | end

fn address_with(c: Char, place: Place) -> Text {
  match place {
    :local_part => "jos{c}e@example.com"
    :domain => "jose@ex{c}ample.com"
    :end => "jose@example.com{c}"
  }
}

test "the server starts with a new ADMIN_EMAIL just if a course could be entered under it" (
  c: Char,
  place: Place,
) with scenarios {
  address = address_with(c, place)
  play(() => {
    since = checkpoint()
    start(["ADMIN_EMAIL={address}"])
    is_usable = Address.of(address) is not none
    expect since.was_logged("ADMIN_EMAIL: use an address") != is_usable
    expect since.exit_codes().has(2) != is_usable
    start(["ADMIN_EMAIL=admin@example.com"])

    // Stet itself adds nobody, with a warning, if the setting has a space around it.
    is_added = is_usable and address == address.trim()
    expect signed_in("admin").send(Server.people.list()).size == if is_added { 2 } else { 1 }
  })
}

test "the server refuses an account at any address that it would refuse a course at" (
  c: Char,
  place: Place,
) with scenarios {
  address = address_with(c, place)
  play(() => {
    (admin, since, quoted) = (signed_in("admin"), checkpoint(), json.encode(address))

    // These are sent as plain JSON, since the page wouldn't send a wrong address.
    replies = [
      anonymous().post(
        "/_calls/account/join",
        `{"name":"J","password":"a-password","code":null,"email":` + quoted + "}",
      ),
      admin.post(
        "/_calls/people/invite",
        `{"name":"J","role":"instructor","email":` + quoted + "}",
      ),
    ]
    if Address.of(address) is none {
      wait(1m)
      expect replies.map(it => it.text_at("message")) == [address_refusal, address_refusal]
      expect since.outgoing_calls("MAIL").is_empty()
    } else {
      expect replies.map(it => it.status()) == [200, 200]
    }
  })
}
