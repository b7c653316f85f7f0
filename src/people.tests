import tasks
import test_tabs { css, open_tab }
import server/scenarios { TestClient, anonymous, checkpoint }
import ./account { mailed_code, signed_in }
import ./main { play }
import ./people
import ./reset
import ./roles { Role }

// Returns someone whom the owner has invited, and their account's id.
pub fn invited(name: Str, role: Role = :mechanic) -> (TestClient, Text) {
  (admin, since) = (signed_in("admin"), checkpoint())
  admin.send(Server.people.invite(name, "{name.lower_ascii()}@example.com", role))
  anonymous().send(Server.reset.set_password(mailed_code(name, since), "a-password"))
  (signed_in(name), id_of(admin, name))
}

// A session's 30 days would end everyone's at once, so the owner disables them for a moment.
pub fn end_session(name: Str) {
  admin = signed_in("admin")
  for is_off in [true, false] {
    admin.send(Server.people.set_disabled(id_of(admin, name), is_off))
  }
}

fn id_of(staff: TestClient, name: Str) -> Text {
  everyone = staff.send(Server.people.list())
  copy (everyone.first_where(it => it.email == "{name.lower_ascii()}@example.com")
    else panic("not listed")).id
}

test "the owner invites someone, changes their role, and disables them" with scenarios, test_tabs {
  play(() => {
    (office, since) = (signed_in("admin").open_tab("/"), checkpoint())
    office.click("People")
    office.type("Their name", "ann")
    office.type("Their email", "ann@example.com")
    office.type("Their role", "counter")
    office.click("Invite")
    anonymous().send(Server.reset.set_password(mailed_code("ann", since), "a-password"))

    ann = signed_in("ann")
    expect ann.send(Server.account.me()).duties == [:customers]
    office.click("Change ann@example.com")
    office.click("Make mechanic")
    expect ann.send(Server.account.me()).duties == [:repairs]
    office.click("Change ann@example.com")
    office.click("Disable")
    expect ann.send(Server.account.me()) fails e and e.kind is :signed_out
  })
}

test "an invitation that's withdrawn leaves the list, and its link stops working"
    with scenarios, test_tabs {
  play(() => {
    (office, since) = (signed_in("admin").open_tab("/people"), checkpoint())
    office.type("Their name", "Kim")
    office.type("Their email", "kim@example.com")
    office.click("Invite")
    expect office.has_text(css(".people li:has(.warning)"), "Kim") and office.is_visible("Invited")
    code = mailed_code("Kim", since)

    office.click("Change kim@example.com")
    office.click("Withdraw the invitation")
    expect office.texts(css(".people small")) == ["admin@example.com"]
    expect anonymous().send(Server.reset.set_password(code, "a-password")) fails e
      and e.message == "This link has been used or has expired."
  })
}

test "only an owner can list, invite or change people" with scenarios {
  play(() => {
    ((ann, ann_id), (_, bo_id)) = (invited("ann", each(:mechanic, :counter)), invited("bo"))
    inviting = Server.people.invite("cy", "cy@example.com", :mechanic)
    expect ann.send(inviting) fails e and e.kind is :forbidden
    expect ann.send(Server.people.list()) fails e and e.kind is :forbidden
    expect ann.send(Server.people.set_role(ann_id, :owner)) fails e and e.kind is :forbidden
    expect ann.send(Server.people.set_disabled(bo_id, true)) fails e and e.kind is :forbidden
  })
}

test "an owner can disable another, even the first, but not themselves" with scenarios {
  play(() => {
    ((ann, ann_id), first) = (invited("ann", :owner), signed_in("admin"))
    ann.send(Server.people.set_disabled(id_of(ann, "admin"), true))
    expect first.send(Server.people.list()) fails e and e.kind is :signed_out
    expect ann.send(Server.people.set_disabled(ann_id, true)) fails e and e.kind is :forbidden
  })
}

test "if two owners disable or demote each other at once, one is left" with scenarios {
  play(() => {
    ((ann, ann_id), (bo, bo_id)) = (invited("ann", :owner), invited("bo", :owner))
    owners = [ann, bo]
    requests = if each(true, false) {
      [bo_id, ann_id].map(id => Server.people.set_disabled(id, true))
    } else {
      [bo_id, ann_id].map(id => Server.people.set_role(id, :mechanic))
    }

    statuses = simulate(only: [], () => {
      tasks.map_index(2, i => owners[i].post_call(requests[i]).status())
    })

    expect statuses.count(status => status == 200) == 1
    for i, owner in owners {
      expect (owner.post_call(Server.people.list()).status() == 200) == (statuses[i] == 200)
    }
  })
}
