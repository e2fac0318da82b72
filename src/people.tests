import calls { Edit }
import test_tabs { css }
import server/scenarios { TestClient, anonymous, becomes_true, checkpoint }
import ./days { DayEntry }
import ./helpers/actions { add_booking }
import ./helpers/cast { editor, id_of, invited, joined, mailed_code, manager, signed_in }
import ./helpers/samples { march, request }
import ./helpers/screens { shown_on }
import ./main { play }
import ./people
import ./plans
import ./quotes
import ./reset

test "an admin invites another, demotes them, and disables them" with scenarios, test_tabs {
  play(() => {
    (office, since) = (signed_in("admin").open_tab("/account"), checkpoint())
    office.click("People")
    office.click("Invite someone")
    office.type("Their name", "ann")
    office.type("Their email", "ann@example.com")
    office.type("Their role", "admin")
    office.click("Invite")
    anonymous().send(Server.reset.set_password(mailed_code("ann", since), "a-password"))

    ann = signed_in("ann")
    expect ann.send(Server.people.list()).size == 2
    office.click("Change ann@example.com")
    office.click("Make editor")
    expect ann.send(Server.people.list()) fails e and e.kind is :forbidden
    office.click("Change ann@example.com")
    office.click("Disable")
    expect ann.send(Server.people.list()) fails e and e.kind is :signed_out
  })
}

test "nobody but an admin can invite, give a role or disable" with scenarios {
  play(() => {
    ((ann, ann_id), (_, bo_id)) =
      (invited("ann", each(:newcomer, :editor, :manager)), invited("bo"))
    inviting = Server.people.invite("cy", "cy@example.com", :editor)
    expect ann.send(inviting) fails e and e.kind is :forbidden
    expect ann.send(Server.people.set_role(ann_id, :admin)) fails e and e.kind is :forbidden
    expect ann.send(Server.people.set_disabled(bo_id, true)) fails e and e.kind is :forbidden
  })
}

test "an admin can disable another, even the first, but not themselves" with scenarios {
  play(() => {
    ((ann, ann_id), first) = (invited("ann", :admin), signed_in("admin"))
    ann.send(Server.people.set_disabled(id_of(ann, "admin"), true))
    expect first.send(Server.people.list()) fails e and e.kind is :signed_out
    expect ann.send(Server.people.set_disabled(ann_id, true)) fails e and e.kind is :forbidden
  })
}

test "a newcomer waits until an admin gives them a role" with scenarios, test_tabs {
  play(() => {
    (tab, office) = (joined("nat").open_tab("/"), signed_in("admin").open_tab("/people"))
    expect tab.is_visible("Welcome, nat") and office.is_visible("Needs a role")
    office.click("Change nat@example.com")
    office.click("Make production manager")
    expect becomes_true(15s, () => tab.is_visible("Book hours"))
  })
}

test "an admin has to confirm disabling an editor whose work can't be moved"
    with scenarios, test_tabs {
  play(() => {
    _ = editor("ada", ["Rust"], 6)
    expect add_booking(manager("mia"), request("Ownership", "Rust", 4, 1, 2)) == ""
    office = signed_in("admin").open_tab("/people")
    office.click("Change ada@example.com")
    office.click("Disable")
    expect office.has_text(css("dialog"), "“Ownership” 4 hours short")
      and office.count(css(".badge")) == 0
    office.click("Do it anyway")
    expect office.is_visible("Disabled")
  })
}

test "an editor who is given another role gets their hours and notes back on their return"
    with scenarios, test_tabs {
  play(() => {
    (ada, admin) = (editor("ada", ["Rust"], 6), signed_in("admin"))
    dentist = Edit.of(DayEntry { hours: 6 }, DayEntry { hours: 0, note: "Dentist" })
    _ = ada.send(Server.days.set(march(3), dentist))
    quote = Server.quotes.quote(none, request("A", "Rust", 30, 1, 5))
    admin.send(Server.people.set_role(id_of(admin, "ada"), :manager))
    expect admin.send(quote).tally.short == 30

    admin.send(Server.people.set_role(id_of(admin, "ada"), :editor))
    expect admin.send(quote).tally.short == 6
    expect shown_on(signed_in("ada").open_tab("/hours"), 3) == ["Off", "Dentist"]
  })
}

test "withdrawing an editor's invitation takes them off the team" with scenarios, test_tabs {
  play(() => {
    admin = signed_in("admin")
    admin.send(Server.people.invite("ada", "ada@example.com", :editor))
    expect admin.send(Server.plans.team_week(none)).editors.size == 1
    office = admin.open_tab("/people")
    office.click("Change ada@example.com")
    office.click("Withdraw invitation")
    expect admin.send(Server.plans.team_week(none)).editors.is_empty()
  })
}
