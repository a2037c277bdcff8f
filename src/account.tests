// Joining and signing in.
import json
import test_tabs { css, open_tab }
import server/scenarios { anonymous, checkpoint, wait }
import ./main { play }
import ./helpers/fixtures { Place, address_with }
import ./helpers/users { joined, mailed_code, post_join, sign_in_by_form, signed_in }

test "signing in takes the right password, which its owner can change" with scenarios, test_tabs {
  play(() => {
    (_, tab) = (joined("ann"), open_tab("/"))
    sign_in_by_form(tab, "ann", "a-wrong-one")
    expect tab.is_visible("Those details don't match an account.")
    sign_in_by_form(tab, "ann", "a-password")
    tab.visit("/account")
    tab.type("Current password", "a-password")
    tab.type("New password", "another-password")
    tab.click("Change password")
    expect tab.is_visible("Your password has been changed.")
  })
}

test "nobody joins without the code that was mailed to their address" with scenarios {
  play(() => {
    since = checkpoint()
    _ = post_join("ann", none)
    expect post_join("bo", mailed_code("ann", since)).contains("That code is wrong")
    expect anonymous().send(Server.account.sign_in("bo@example.com", "a-password")) fails _
  })
}

// ## Addresses that can't have a course

const address_refusal = "Enter an email address, such as ada@example.edu."

test "joining and inviting refuse an address in the course form's words" with scenarios, test_tabs {
  play(() => {
    (office, visitor, since) = (signed_in("admin").open_tab("/people"), open_tab("/"), checkpoint())
    visitor.click("Create an account")
    visitor.type("Email", "josé@example.com")
    visitor.type("Name", "José")
    visitor.type("Password", "a-password")
    visitor.click("Join")
    office.click("Invite someone")
    office.type("Their name", "José")
    office.type("Their email", "josé@example.com")
    office.click("Invite")
    wait(1m)
    for tab in [visitor, office] { expect tab.texts(css(".field-error")) == [address_refusal] }
    expect since.outgoing_calls("MAIL").is_empty()
  })
}

test "the server refuses an account at any address that it would refuse a course at" (
  c: Char,
  place: Place,
) with scenarios {
  address = address_with(c, place)
  play(() => {
    (admin, since, quoted) = (signed_in("admin"), checkpoint(), json.encode(address))

    // These are sent as plain JSON, since the page wouldn't send a wrong address.
    replies = [
      anonymous().post(
        "/_calls/account/join",
        `{"name":"J","password":"a-password","code":null,"email":` + quoted + "}",
      ),
      admin.post(
        "/_calls/people/invite",
        `{"name":"J","role":"instructor","email":` + quoted + "}",
      ),
    ]
    if Address.of(address) is none {
      wait(1m)
      expect replies.map(it => it.text_at("message")) == [address_refusal, address_refusal]
      expect since.outgoing_calls("MAIL").is_empty()
    } else {
      expect replies.map(it => it.status()) == [200, 200]
    }
  })
}
