// What ends an invitation, and what it keeps someone from doing.
import tasks
import test_tabs { css, open_tab }
import server/scenarios { TestClient, wait }
import ./account
import ./main { play }
import ./people
import ./roles { Role }
import ./helpers/fixtures { taught_by }
import ./helpers/office_work { enter_and_release }
import ./helpers/users { accepts, account_id, invitation, invited, join_by_form, joined, signed_in }

with scenarios

test "withdrawing an invitation frees its address" with test_tabs {
  play(() => {
    admin = signed_in("admin")
    admin.send(Server.people.invite("ann", "Ann@example.com", :analyst))
    office = admin.open_tab("/people")
    wait(1m)
    expect office.texts(css("tbody .status")) == ["Active", "Invited"]
    office.click("Change Ann@example.com")
    office.click("Withdraw invitation")
    expect not joined("ann").send(Server.account.is_staff())
  })
}

test "someone whose invitation has expired can't join by themselves, and is invited again"
    with test_tabs {
  play(() => {
    office = signed_in("admin")
    expired = invitation(office, "ann", :instructor)
    wait(240h)
    _ = enter_and_release(office, taught_by("ann", "BIO 301"))
    tab = open_tab("/")
    join_by_form(tab, "ann")
    expect tab.has_text(css("form"), "already been invited") and not accepts(expired)

    expect accepts(invitation(office, "ann", :instructor))
    expect signed_in("ann").open_tab("/").texts(css(".tile h3")) == ["Topics in BIO 301"]
  })
}

// ## Removing an admin

test "removing an admin withdraws the invitations to the office, for good" with test_tabs {
  play(() => {
    (admin, (eve, _)) = (signed_in("admin"), invited("eve", :admin))
    (xi, yo) = (invitation(eve, "xi", :admin), invitation(eve, "yo", :instructor))
    zed = invitation(admin, "zed", :analyst)
    (removal, undoing) = each(("Disable", "Enable"), ("Make an analyst", "Make an admin"))
    tab = admin.open_tab("/people")
    tab.click("Change eve@example.com")
    tab.click(removal)
    expect not accepts(xi) and not accepts(zed)
    expect tab.is_visible(
      "These invitations to the office were withdrawn: xi (xi@example.com), zed (zed@example.com)."
    )

    tab.click("Change eve@example.com")
    tab.click(undoing)
    expect not accepts(xi) and not accepts(zed) and accepts(yo)
  })
}

test "disabling an analyst withdraws nothing" with test_tabs {
  play(() => {
    (admin, _) = (signed_in("admin"), invited("eve", :analyst))
    zed = invitation(admin, "zed", :analyst)
    tab = admin.open_tab("/people")
    tab.click("Change eve@example.com")
    tab.click("Disable")
    expect tab.is_visible("Disabled") and not tab.screen().contains("withdrawn") and accepts(zed)
  })
}

test "an invitation that's sent as its admin is being removed doesn't outlive them" {
  play(() => {
    (admin, (eve, eve_id)) = (signed_in("admin"), invited("eve", :admin))
    removal =
      each(Server.people.set_disabled(eve_id, true), Server.people.set_role(eve_id, :analyst))
    calls = [
      eve.new_call(Server.people.invite("xi", "xi@example.com", :admin)),
      admin.new_call(removal),
      eve.new_call(Server.people.invite("zed", "zed@example.com", :analyst)),
    ]
    statuses = simulate(only: [], () => tasks.map_index(3, i => calls[i].send().status()))
    expect statuses[1] == 200
    expect admin.send(Server.people.list()).map(it => it.name) == ["Admin", "eve"]
  })
}

// ## Any changes to accounts
// This plays drawn steps on the real server and on a plain list, and tries every link that was
// mailed.

// Each of these is invited at the start. Eve is an admin who has joined.
type Person = eve | xi | yo | zed

type Action = invite(Role) | accept | set_role(Role) | disable | enable
data Step { person: Person, action: Action }
type Steps = List<Step> where it.size <= 10

// A link is dead once its invitation has been accepted, sent again, disabled or withdrawn.
data Account {
  role: Role,
  link: Text,
  is_link_live: Bool = true,
  has_joined: Bool = false,
  is_disabled: Bool = false,
}

data World {
  admin: TestClient,
  accounts: Map<Person, Account> = Map(),
  dead_links: List<Text> = [],
}

fn World.invite(edit self, person: Person, role: Role) {
  if @accounts.get(person) is some(known) {
    if known.has_joined or known.is_disabled { return }
    @dead_links.push(known.link)
  }

  eve_may_send = @accounts.get(:eve) is some(eve)
    and eve.has_joined
    and eve.role is :admin
    and not eve.is_disabled
  sender = if eve_may_send and person != :zed { signed_in("eve") } else { copy @admin }
  @accounts[person] = Account { role, link: invitation(sender, person.name, role) }
}

fn World.take_step(edit self, step: Step) {
  Step { person, action } = step
  if action is :invite(role) { return @invite(person, role) }
  was = copy (@accounts.get(person) else return)
  var now = copy was
  id = account_id(@admin, person.name)
  match action {
    :invite(_) => never
    :accept => {
      expect accepts(was.link) == was.is_link_live
      if was.is_link_live {
        now = Account { ..was, has_joined: true, is_link_live: false }
      }
    }
    :set_role(role) => {
      expect @admin.post_call(Server.people.set_role(id, role)).status() == 200
      now.role = role
    }
    :disable | :enable => {
      now.is_disabled = action is :disable
      expect @admin.post_call(Server.people.set_disabled(id, now.is_disabled)).status() == 200
      if now.is_disabled { now.is_link_live = false }
    }
  }

  @accounts[person] = now
  if was.has_joined
      and was.role is :admin
      and (now.role != was.role or (now.is_disabled and not was.is_disabled)) {
    @withdraw_from_office()
  }
}

fn World.withdraw_from_office(edit self) {
  for person, it in copy @accounts {
    if it.has_joined or it.role is :instructor { continue }
    @dead_links.push(it.link)
    _ = @accounts.swap_remove(person)
  }
}

fn World.expect_list(self) {
  listed = @admin.send(Server.people.list()).filter(it => it.email != "admin@example.com")
  expect listed.map(it => (it.name, it.role.rank(), not it.is_invited, it.is_disabled)).sorted()
    == @accounts
      .map((person, it) => (Text(person.name), it.role.rank(), it.has_joined, it.is_disabled))
      .sorted()
}

test "only the removal of an admin withdraws invitations, and it takes all those to the office" (
  roles: (Role, Role, Role),
  steps: Steps,
  last_role: Role?,
) {
  set_time_limit(5m)
  play(() => {
    var world = World { admin: signed_in("admin") }
    world.invite(:eve, :admin)
    world.take_step(Step { person: :eve, action: :accept })
    for (person, role) in [(Person.xi, roles.0), (Person.yo, roles.1), (Person.zed, roles.2)] {
      world.invite(person, role)
    }

    // Drawn steps often leave Eve alone, so the last one is always about her.
    last = Step { person: :eve, action: last_role.map(role => Action.set_role(role)) else :disable }
    for step in steps + [last] {
      world.take_step(step)
      world.expect_list()
    }

    for link in world.dead_links { expect not accepts(link) }
    for _, it in world.accounts { expect accepts(it.link) == it.is_link_live }
  })
}
