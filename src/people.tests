import test_tabs { css, open_tab, wait }
import server/scenarios { TestClient, anonymous, becomes_true, checkpoint, stored_rows }
import ./account { join_by_form, joined, mailed_code, signed_in }
import ./main { play }
import ./people
import ./reset
import ./roles { Role }
import ./shots

// Has the director invite someone. Returns their account's id, and the code in their link.
pub fn invitation(name: Str, role: Role = :crew) -> (Text, Text) {
  (director, since) = (signed_in("director"), checkpoint())
  director.send(Server.people.invite(name, "{name.lower_ascii()}@example.com", role))
  (id_of(director, name), mailed_code(name, since))
}

// Returns someone who has accepted an invitation, and their account's id.
pub fn invited(name: Str, role: Role = :crew) -> (TestClient, Text) {
  (id, code) = invitation(name, role)
  anonymous().send(Server.reset.set_password(code, "a-password"))
  (signed_in(name), id)
}

pub fn crew_member(name: Str) -> TestClient { invited(name).0 }

fn id_of(director: TestClient, name: Str) -> Text {
  (everyone, email) = (director.send(Server.people.list()), "{name.lower_ascii()}@example.com")
  copy (everyone.first_where(it => it.email == email) else panic("not listed")).id
}

test "a director invites another, demotes them, and disables them" with scenarios, test_tabs {
  play(() => {
    (office, since) = (signed_in("director").open_tab("/"), checkpoint())
    office.click("People")
    office.type("Their name", "ann")
    office.type("Their email", "ann@example.com")
    office.type("Their role", "director")
    office.click("Invite")
    anonymous().send(Server.reset.set_password(mailed_code("ann", since), "a-password"))

    ann = signed_in("ann")
    expect ann.send(Server.people.list()).size == 2
    office.click("Change ann@example.com")
    office.click("Make crew")
    expect ann.send(Server.people.list()) fails e and e.kind is :forbidden
    office.click("Change ann@example.com")
    office.click("Disable")
    expect ann.send(Server.people.list()) fails e and e.kind is :signed_out
  })
}

test "a newcomer sees the shoot once the director lets them in" with scenarios, test_tabs {
  play(() => {
    (tab, waiting) = (open_tab("/"), "The director hasn't let you in yet.")
    join_by_form(tab, "ann")
    expect tab.is_visible(waiting)
    signed_in("director").open_tab("/people").click("Let in ann@example.com")
    expect becomes_true(15s, () => not tab.is_visible(waiting))
  })
}

test "the crew can't invite anyone, or give themselves a role" with scenarios {
  play(() => {
    (ann, id) = invited("ann", each(Role.waiting, Role.crew))
    inviting = Server.people.invite("cy", "cy@example.com", :crew)
    expect ann.send(inviting) fails e and e.kind is :forbidden
    expect ann.send(Server.people.set_role(id, :director)) fails e and e.kind is :forbidden
  })
}

test "a director can disable another, even the first, but not themselves" with scenarios {
  play(() => {
    ((ann, ann_id), first) = (invited("ann", :director), signed_in("director"))
    ann.send(Server.people.set_disabled(id_of(ann, "director"), true))
    expect first.send(Server.people.list()) fails e and e.kind is :signed_out
    expect ann.send(Server.people.set_disabled(ann_id, true)) fails e and e.kind is :forbidden
  })
}

test "a withdrawn invitation's link is dead, and leaves no name or role behind"
    with scenarios, test_tabs {
  play(() => {
    ((_, code), director) = (invitation("ann", :director), signed_in("director"))
    office = director.open_tab("/people")
    office.click("Change ann@example.com")
    office.click("Withdraw the invitation")
    expect director.send(Server.people.list()).map(person => person.name) == ["Director"]
    expect stored_rows("names").size == 1
    expect anonymous().send(Server.reset.set_password(code, "a-password")) fails _
    expect joined("ann").send(Server.shots.list()) fails e and e.code == "waiting"
  })
}

test "only a director withdraws an invitation, and only until it's accepted" with scenarios {
  play(() => {
    (id, code) = invitation("ann")
    expect crew_member("bo").send(Server.people.withdraw(id)) fails e and e.kind is :forbidden
    anonymous().send(Server.reset.set_password(code, "a-password"))
    expect signed_in("director").send(Server.people.withdraw(id)) fails e and e.code == "in_use"
    expect signed_in("ann").send(Server.account.my_name()) == "ann"
  })
}

test "an open menu's “Make crew” stays so when another director gets there first"
    with scenarios, test_tabs {
  play(() => {
    ((ann, _), (_, bo_id)) = (invited("Ann", :director), invited("Bo", :director))
    office = signed_in("director").open_tab("/people")
    office.click("Change bo@example.com")
    ann.send(Server.people.set_role(bo_id, :crew))
    wait(2s)
    expect office.texts(css("[role=menuitem]")) == ["Make crew", "Disable"]
    office.click("Make crew")
    expect ann.send(Server.people.list()).first_where(it => it.id == bo_id)?.role == :crew
    wait(1s)
    office.click("Change bo@example.com")
    expect office.texts(css("[role=menuitem]")) == ["Make director", "Disable"]
  })
}

data Standing { role: Role, is_disabled: Bool }

fn Standing.give(self, director: TestClient, id: Str) {
  director.send(Server.people.set_role(id, @role))
  director.send(Server.people.set_disabled(id, @is_disabled))
}

test "whatever happens to someone while their menu is open, its items say and do the same" (
  at_opening: Standing,
  meanwhile: Standing,
  is_first_item: Bool,
) with scenarios, test_tabs {
  set_time_limit(2m)
  play(() => {
    ((ann, _), (_, bo_id)) = (invited("Ann", :director), invited("Bo"))
    at_opening.give(ann, bo_id)
    office = signed_in("director").open_tab("/people")
    office.click("Change bo@example.com")
    items = office.texts(css("[role=menuitem]"))
    meanwhile.give(ann, bo_id)
    wait(3s)
    expect office.texts(css("[role=menuitem]")) == items

    pressed = items[if is_first_item { 0 } else { 1 }]
    office.click(pressed)
    asked = match pressed {
      "Make crew" => Standing { ..meanwhile, role: :crew }
      "Make director" => Standing { ..meanwhile, role: :director }
      "Disable" => Standing { ..meanwhile, is_disabled: true }
      "Enable" => Standing { ..meanwhile, is_disabled: false }
      else => never
    }

    bo = ann.send(Server.people.list()).first_where(it => it.id == bo_id) else never
    expect Standing { role: bo.role, is_disabled: bo.is_disabled } == asked
    expect office.texts(css("[role=alert]")).all(alert => alert.is_empty())
  })
}

test "an open menu still offers to withdraw an invitation that's accepted, and is then refused"
    with scenarios, test_tabs {
  play(() => {
    (_, code) = invitation("ann")
    office = signed_in("director").open_tab("/people")
    office.click("Change ann@example.com")
    anonymous().send(Server.reset.set_password(code, "a-password"))
    wait(3s)
    office.click("Withdraw the invitation")
    expect office.texts(css("[role=alert]")).any(alert => not alert.is_empty())
    expect signed_in("ann").send(Server.account.my_name()) == "ann"
  })
}
