import tasks
import test_tabs { css }
import server/scenarios { anonymous, checkpoint, wait }
import ./helpers { id_of, invited, mailed_code, play, signed_in }
import ./people
import ./reset

test "an admin invites someone as a coordinator, demotes them, and disables them"
    with scenarios, test_tabs {
  play(() => {
    (office, since) = (signed_in("admin").open_tab("/account"), checkpoint())
    office.click("People")
    office.type("Their name", "ann")
    office.type("Their email", "ann@example.com")
    office.type("Their role", "Coordinator")
    office.click("Invite")
    anonymous().send(Server.reset.set_password(mailed_code("ann", since), "a-password"))

    ann = signed_in("ann")
    expect ann.send(Server.people.list()).size == 2
    wait(1s)
    office.click("Change ann@example.com")
    office.click("Make field worker")
    expect ann.send(Server.people.list()) fails e and e.kind is :forbidden
    office.click("Change ann@example.com")
    office.click("Disable")
    expect ann.send(Server.people.list()) fails e and e.kind is :signed_out
  })
}

test "canceling an invitation takes it off the list, and frees its name" with scenarios, test_tabs {
  play(() => {
    office = signed_in("admin").open_tab("/people")
    invite_by_form(office, "Di", "di@example.com")
    office.click("Change di@example.com")
    office.click("Cancel the invitation")
    expect office.texts(css("li small")) == ["admin@example.com"]
    invite_by_form(office, "Di", "di2@example.com")
    expect office.texts(css("li small")) == ["admin@example.com", "di2@example.com"]
  })
}

test "coordinators can't give a role, or change their equals or an admin" with scenarios {
  play(() => {
    ((ann, _), _) = (invited("ann", :coordinator), invited("bo", :coordinator))
    inviting = Server.people.invite("cy", "cy@example.com", :coordinator)
    expect ann.send(inviting) fails e and e.kind is :forbidden
    for person in ann.send(Server.people.list()) {
      expect ann.send(Server.people.set_disabled(person.id, true)) fails e and e.kind is :forbidden
    }
  })
}

test "inviting a member again can't put their reports under another name" with scenarios {
  play(() => {
    ((ann, _), (cora, _)) = (invited("Ann"), invited("Cora", :coordinator))
    expect cora.send(Server.people.invite("Bo", "ann@example.com", :worker)) fails _
    expect ann.send(Server.account.my_name()) == "Ann"
  })
}

test "an admin can disable another, even the first, but not themselves" with scenarios {
  play(() => {
    ((ann, ann_id), first) = (invited("ann", :admin), signed_in("admin"))
    ann.send(Server.people.set_disabled(id_of(ann, "admin"), true))
    expect first.send(Server.people.list()) fails e and e.kind is :signed_out
    expect ann.send(Server.people.set_disabled(ann_id, true)) fails e and e.kind is :forbidden
  })
}

test "nobody is invited under a name that someone else has" with scenarios, test_tabs {
  play(() => {
    (admin, since) = (signed_in("admin"), checkpoint())
    admin.send(Server.people.invite("Ann Lee", "ann@example.com", :worker))
    anonymous().send(Server.reset.set_password(mailed_code("ann", since), "a-password"))
    if each(false, true) {
      admin.send(Server.people.set_disabled(id_of(admin, "ann"), true))
    }

    office = admin.open_tab("/people")
    for name in ["ann  lee", "AnnLee"] {
      invite_by_form(office, name, "other@example.com")
      expect office.texts(css(".field:has([name=name]) .field-error"))
        == ["Someone already has that name. Add something that tells them apart."]
    }

    expect admin.send(Server.people.list()).size == 2
    expect since.outgoing_calls("MAIL other@example.com").is_empty()
    for _ in 0..2 {
      invite_by_form(office, "Ann Lee (boats)", "boats@example.com")
      expect office.count(css(".field-error, .form-error")) == 0
      expect office.value("Their name") == "" and admin.send(Server.people.list()).size == 3
    }
  })
}

test "a person's name is taken whichever apostrophe a phone types" with scenarios {
  play(() => {
    (cora, _) = invited("Cora", :coordinator)
    cora.send(Server.people.invite("O'Neil", "neil@example.com", :worker))
    expect cora.send(Server.people.invite("O’Neil", "other@example.com", :worker)) fails e
      and e.field == "name"
  })
}

fn invite_by_form(office: test_tabs.BrowserTab, name: Str, email: Str) {
  office.type("Their name", name)
  office.type("Their email", email)
  office.click("Invite")
  wait(3s)
}

table Spelling | text: Str          | person: Int {
  plain        | "Ann Lee"          | 1
  run_together | "annlee"           | 1
  pasted       | "Ann\u{200E}  LEE" | 1
  boats        | "Ann Lee (boats)"  | 2
  first_admin  | "ADMIN"            | 3
}

type Address = ann | amy | ava

// Each step invites an address under a name, or with none cancels its invitation.
test "an invitation is refused just when another address has its name" (
  steps: List<(Address, Spelling?)>,
) with scenarios {
  play(() => {
    admin = signed_in("admin")
    var holders = Map<Address, Int>()
    for (address, spelling) in steps[..min(steps.size, 10)] {
      name = spelling else {
        if holders.swap_remove(address) is not none {
          admin.send(Server.people.withdraw(id_of(admin, address.name)))
        }

        continue
      }

      inviting = Server.people.invite(name.text, "{address.name}@example.com", :worker)
      if name is :first_admin
          or holders.any((other, it) => other != address and it == name.person) {
        expect admin.send(inviting) fails e and e.field == "name"
      } else {
        admin.send(inviting)
        holders[address] = name.person
      }

      expect admin.send(Server.people.list()).size == 1 + holders.size
    }
  })
}

test "of two people who are invited under one name at once, one gets it" with scenarios {
  play(() => {
    team = [signed_in("admin"), invited("cora", :coordinator).0]
    simulate(only: [], () => {
      refusals = tasks.map_index(2, i => {
        team[i].send(Server.people.invite("Ann", "ann{i}@example.com", :worker)) fails e
          and e.field == "name"
      })

      expect refusals.sorted() == [false, true]
    })
  })
}

test "a namesake from an earlier release can be sent their invitation again" {
  var db = State {}
  for id in ["first", "second"] { db.names.put(id, "Ann Lee") }
  check_name_is_free(db, "second", "Ann Lee")
  expect check_name_is_free(db, "third", "Ann Lee") fails e and e.field == "name"
}
