import test_tabs { css }
import server/scenarios { anonymous, checkpoint, start, wait }
import ./main { play }
import ./reset
import ./helpers/challenging { raised, ruling }
import ./helpers/fixtures { taught_by }
import ./helpers/office_work { enter_and_release }
import ./helpers/users { accepts, account_id, invitation, invited, joined, mailed_code, signed_in }

test "an admin invites an analyst, demotes them, and disables them" with scenarios, test_tabs {
  play(() => {
    (office, since) = (signed_in("admin").open_tab("/account"), checkpoint())
    office.click("People")
    office.click("Invite someone")
    office.type("Their name", "ann")
    office.type("Their email", "ann@example.com")
    office.type("Their role", "analyst")
    office.click("Invite")
    anonymous().send(Server.reset.set_password(mailed_code("ann", since), "a-password"))

    ann = signed_in("ann")
    expect ann.send(Server.people.list()).size == 2
    office.click("Change ann@example.com")
    office.click("Make an instructor")
    expect ann.send(Server.people.list()) fails e and e.kind is :forbidden
    office.click("Change ann@example.com")
    office.click("Disable")
    expect office.texts(css("tbody td"))[5..9]
      == ["ann", "ann@example.com", "Instructor", "Disabled"]
    expect ann.send(Server.people.list()) fails e and e.kind is :signed_out
  })
}

test "an analyst can't give a role, or change their equals or an admin" with scenarios {
  play(() => {
    ((ann, _), _) = (invited("ann", :analyst), invited("bo", :analyst))
    inviting = Server.people.invite("cy", "cy@example.com", :analyst)
    expect ann.send(inviting) fails e and e.kind is :forbidden
    for person in ann.send(Server.people.list()) {
      expect ann.send(Server.people.set_disabled(person.id, true)) fails e and e.kind is :forbidden
    }
  })
}

test "an admin can disable another, even the first, but not themselves" with scenarios {
  play(() => {
    ((ann, ann_id), first) = (invited("ann", :admin), signed_in("admin"))
    _ = ann.send(Server.people.set_disabled(account_id(ann, "admin"), true))
    expect first.send(Server.people.list()) fails e and e.kind is :signed_out
    expect ann.send(Server.people.set_disabled(ann_id, true)) fails e and e.kind is :forbidden
  })
}

test "withdrawing an invitation frees its address" with scenarios, test_tabs {
  play(() => {
    admin = signed_in("admin")
    admin.send(Server.people.invite("ann", "Ann@example.com", :analyst))
    office = admin.open_tab("/people")
    wait(1m)
    expect office.texts(css("tbody .status")) == ["Active", "Invited"]
    office.click("Change Ann@example.com")
    office.click("Withdraw invitation")
    expect not joined("ann").send(Server.account.is_staff())
  })
}

test "removing an admin withdraws the invitations to the office, for good"
    with scenarios, test_tabs {
  play(() => {
    (admin, (eve, _)) = (signed_in("admin"), invited("eve", :admin))
    (xi, yo) = (invitation(eve, "xi", :admin), invitation(eve, "yo", :instructor))
    zed = invitation(admin, "zed", :analyst)
    (removal, undoing) = each(("Disable", "Enable"), ("Make an analyst", "Make an admin"))
    tab = admin.open_tab("/people")
    tab.click("Change eve@example.com")
    tab.click(removal)
    expect not accepts(xi) and not accepts(zed)
    expect tab.is_visible(
      "These invitations to the office were withdrawn: xi (xi@example.com), zed (zed@example.com)."
    )

    tab.click("Change eve@example.com")
    tab.click(undoing)
    expect not accepts(xi) and not accepts(zed) and accepts(yo)
  })
}

test "disabling an analyst withdraws nothing" with scenarios, test_tabs {
  play(() => {
    (admin, _) = (signed_in("admin"), invited("eve", :analyst))
    zed = invitation(admin, "zed", :analyst)
    tab = admin.open_tab("/people")
    tab.click("Change eve@example.com")
    tab.click("Disable")
    expect tab.is_visible("Disabled") and not tab.screen().contains("withdrawn") and accepts(zed)
  })
}

// ## Admins who are added by the settings

// Restarts the server with these settings for an admin.
fn start_with_admin(account: Str, name: Str) {
  start(["ADMIN_EMAIL={account}@example.com", "ADMIN_NAME={name}"])
}

test "an admin signs rulings with the ADMIN_NAME that they were added with"
    with scenarios, test_tabs {
  play(() => {
    start_with_admin("rae", "Rae Okoro")
    (rae, ann) = (signed_in("rae"), joined("ann"))
    id = enter_and_release(rae, taught_by("ann", "BIO 301"))
    rae.send(ruling(id, raised(ann, id), :upheld))
    expect ann.open_tab("/reports/{id}").is_visible("Upheld by Rae Okoro on Mar 1, 2027")
    start_with_admin("rae", "Someone Else")
    expect ann.open_tab("/reports/{id}").is_visible("Upheld by Rae Okoro on Mar 1, 2027")
  })
}

table Setting | given: Text     | shown: Text {
  plain       | "Rae Okoro"     | "Rae Okoro"
  padded      | " Zoë Ng "      | "Zoë Ng"
  longest     | "é".repeat(100) | "é".repeat(100)
  empty       | ""              | "Admin"
  blank       | " \t\u{a0}"     | "Admin"
}

type Starts = List<(Bool, Setting)> where 1 <= it.size <= 4

test "each admin keeps the name that the start which added them gave" (starts: Starts)
    with scenarios {
  play(() => {
    var names = Map<Text, Text>()
    names["admin@example.com"] = "Admin"
    for (is_rae, setting) in starts {
      account = if is_rae { "rae" } else { "zoe" }
      start_with_admin(account, setting.given)
      _ = names.get_or_insert("{account}@example.com", setting.shown)
      expect Map.of(signed_in(account).send(Server.people.list()), it => (it.email, it.name))
        == names
    }
  })
}

test "the server won't start with an ADMIN_NAME that's too long for a name" with scenarios {
  play(() => {
    since = checkpoint()
    start_with_admin("rae", "é".repeat(101))
    expect since.exit_codes().last() == 2
    expect since.was_logged("ADMIN_NAME: use up to 100 characters")
  })
}
