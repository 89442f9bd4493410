import random
import tasks
import test_tabs { css, open_tab }
import server/scenarios { TestClient, anonymous, checkpoint, kill, start }
import ./main { play }
import ./renewals
import ./reset
import ./roles { Role }
import ./testing/accounts { account_id, invited, mailed_code, signed_in }
import ./testing/books { sample_rink }
import ./testing/lookups { business_id }
import ./testing/mishaps { race }

test "a manager invites another, demotes them, and disables them" with scenarios, test_tabs {
  play(() => {
    (office, since) = (signed_in("manager").open_tab("/account"), checkpoint())
    office.click("People")
    office.type("Their name", "ann")
    office.type("Their email", "ann@example.com")
    office.type("Their role", "manager")
    office.click("Invite")
    anonymous().send(Server.reset.set_password(mailed_code("ann", since), "a-password"))

    ann = signed_in("ann")
    expect ann.send(Server.people.list()).size == 2
    office.click("Make ann@example.com volunteer")
    expect ann.send(Server.people.list()) fails e and e.kind is :forbidden
    office.click("Disable ann@example.com")
    expect ann.send(Server.people.list()) fails e and e.kind is :signed_out
  })
}

test "a volunteer can't invite anyone, or change an account" with scenarios {
  play(() => {
    ((ann, ann_id), (_, bo_id)) = (invited("ann"), invited("bo"))
    inviting = Server.people.invite("cy", "cy@example.com", :volunteer)
    expect ann.send(inviting) fails e and e.kind is :forbidden
    expect ann.send(Server.people.set_role(ann_id, :manager)) fails e and e.kind is :forbidden
    expect ann.send(Server.people.set_disabled(bo_id, true)) fails e and e.kind is :forbidden
  })
}

test "a manager can disable another, even the first, but not themselves" with scenarios {
  play(() => {
    ((ann, ann_id), first) = (invited("ann", :manager), signed_in("manager"))
    ann.send(Server.people.set_disabled(account_id(ann, "manager"), true))
    expect first.send(Server.people.list()) fails e and e.kind is :signed_out
    expect ann.send(Server.people.set_disabled(ann_id, true)) fails e and e.kind is :forbidden
  })
}

test "only the manager changes a volunteer's name, and the history follows it"
    with scenarios, test_tabs {
  play(() => {
    (manager, (vi, _)) = (sample_rink(), invited("Vi"))
    vi.send(Server.renewals.set_renewed(business_id(vi, "Dunn Fuel"), true, 2027))
    expect vi.send(Server.account.rename(Edit.of("Vi", "Rink manager"))) fails e
      and e.kind is :forbidden
    tab = vi.open_tab("/account")
    expect tab.is_visible("Only the manager can change your name.")
    expect not tab.is_visible("Your name") and not tab.is_visible("Save your name")
    tab.click("History")
    expect tab.texts(css(".history small"))[0].ends_with("· Vi")

    office = manager.open_tab("/people")
    office.click("Rename vi@example.com")
    office.type("Name", "Vi Larsen")
    office.click("Save")
    tab.reload()
    expect tab.texts(css(".history .sentence"))[0] == "Dunn Fuel renewed for 2027–28."
    expect tab.texts(css(".history small"))[0].ends_with("· Vi Larsen")
    expect manager.send(Server.account.me()).name == "Rink manager"
  })
}

test "of two managers who rename someone at once, one does" with scenarios {
  play(() => {
    (managers, (val, id)) = ([signed_in("manager"), invited("max", :manager).0], invited("val"))
    names: List<UserName> = ["Valerie", "Valentina"]
    winner = race(managers, names.map(name => Server.people.rename(id, Edit.of("val", name))))
    expect val.send(Server.account.me()).name == names[winner]
    expect managers[0].send(Server.people.rename("nobody", Edit.of("val", "Val"))) fails e
      and e.kind is :not_found
  })
}

// Returns the code in their link.
fn send_invitation(sender: TestClient, name: Str, role: Role) -> Text {
  since = checkpoint()
  sender.send(Server.people.invite(name, "{name.lower_ascii()}@example.com", role))
  mailed_code(name, since)
}

fn accepts(code: Text) -> Bool {
  anonymous().post_call(Server.reset.set_password(code, "a-password")).status() == 200
}

test "a manager's unused invitations go when they're disabled or made a volunteer"
    with scenarios, test_tabs {
  play(() => {
    (first, (vi, vi_id)) = (signed_in("manager"), invited("Vi", :manager))
    (ann, bo) = (send_invitation(vi, "Ann", :manager), send_invitation(vi, "Bo", :volunteer))
    expect accepts(send_invitation(vi, "Cy", :volunteer))
    _ = send_invitation(vi, "Di", :volunteer)
    di = send_invitation(first, "Di", :volunteer)

    office = first.open_tab("/people")
    expect office.has_text(css("main"), "their unused invitations are deleted")
    office.click(each("Disable vi@example.com", "Make vi@example.com volunteer"))
    expect office.texts(css(".list small")).sorted()
      == ["cy@example.com", "di@example.com", "manager@example.com", "vi@example.com"]
    expect not accepts(ann) and not accepts(bo)

    kill()
    start([])
    first.send(Server.people.set_disabled(vi_id, false))
    first.send(Server.people.set_role(vi_id, :manager))
    expect not accepts(ann) and not accepts(bo)
    expect signed_in("cy").send(Server.account.me()).name == "Cy"
    expect accepts(di) and accepts(send_invitation(first, "Ann", :manager))
  })
}

// ## Random invitations
// The first manager disables, demotes and restores two others, while all three invite some guests.

type OfficeStep = invite | accept | withdraw | toggle_disabled | toggle_role | restart

data Sender { name: Text, id: Text, is_manager: Bool = true, is_disabled: Bool = false }

// `sender` is none once the latest link should no longer work.
data Guest { name: Text, code: Text? = none, sender: Text? = none, has_joined: Bool = false }

test "a link works just while its last sender has stayed a manager who can sign in" with scenarios {
  set_time_limit(2m)
  var dice = random.new(each(1..=12))
  play(() => {
    first = signed_in("manager")
    var senders: List<Sender> = [Sender { name: "manager", id: account_id(first, "manager") }]
    for name in ["vi", "max"] { senders.push(Sender { name, id: invited(name, :manager).1 }) }
    var guests = ["ann", "bo", "cy", "di"].map(name => Guest { name })
    for _ in 0..30 {
      edit guest = guests[dice.below(guests.size)]
      step = if dice.below(4) == 0 { :invite } else { OfficeStep.all[dice.below(6)] }
      edit sender = senders[if step is :invite { dice.below(3) } else { 1 + dice.below(2) }]
      match step {
        :invite => if sender.is_manager and not sender.is_disabled and not guest.has_joined {
          guest.code = send_invitation(signed_in(sender.name), guest.name, Role.all[dice.below(2)])
          guest.sender = sender.name
        }
        :accept => if guest.code is some(code) {
          expect accepts(code) == (guest.sender is not none)
          if guest.sender.take() is not none { guest.has_joined = true }
        }
        :withdraw => if guest.sender.take() is not none {
          first.send(Server.people.withdraw(account_id(first, guest.name)))
        }
        :toggle_disabled => {
          sender.is_disabled = not sender.is_disabled
          first.send(Server.people.set_disabled(sender.id, sender.is_disabled))
        }
        :toggle_role => {
          sender.is_manager = not sender.is_manager
          role: Role = if sender.is_manager { :manager } else { :volunteer }
          first.send(Server.people.set_role(sender.id, role))
        }
        :restart => {
          kill()
          start([])
        }
      }

      if sender.is_disabled or not sender.is_manager {
        for edit other in guests {
          if other.sender == sender.name { other.sender = none }
        }
      }

      listed = guests.filter(it => it.has_joined or it.sender is not none).map(it => copy it.name)
      expect first.send(Server.people.list())[3..].map(it => copy it.name).sorted() == listed
    }

    for guest in guests {
      if guest.code is some(code) { expect accepts(code) == (guest.sender is not none) }
    }
  })
}

test "no invitation outlasts its sender by being sent or accepted at the same time" with scenarios {
  play(() => {
    (first, (vi, vi_id)) = (signed_in("manager"), invited("vi", :manager))
    code = send_invitation(vi, "ann", :manager)
    removal =
      each(Server.people.set_disabled(vi_id, true), Server.people.set_role(vi_id, :volunteer))
    (removed, _, has_joined) = simulate(only: [], () => {
      tasks.all(
        () => first.post_call(removal),
        () => vi.post_call(Server.people.invite("bo", "bo@example.com", :manager)),
        () => accepts(code),
      )
    })

    expect removed.status() == 200
    others = first.send(Server.people.list())[2..].map(it => "{it.name} {it.is_invited}")
    expect others.join(", ") == if has_joined { "ann false" } else { "" }
  })
}
