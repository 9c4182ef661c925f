import test_tabs { css }
import server/scenarios { TestClient, anonymous, checkpoint }
import ./account { address_of, as_sewer, mailed_code, signed_in }
import ./main { play }
import ./people
import ./reset

pub data Wearer { id: Text, client: TestClient }

// Has the sewer add and invite someone, who then signs in.
pub fn invited(name: Name) -> Wearer {
  (rosa, since) = (as_sewer(), checkpoint())
  id = rosa.send(Server.people.add(name, address_of(name)))
  anonymous().send(Server.reset.set_password(mailed_code(name, since), "a-password"))
  Wearer { id, client: signed_in(name) }
}

test "the sewer adds someone, renames them, and invites them later" with scenarios, test_tabs {
  play(() => {
    (tab, since) = (as_sewer().open_tab("/people"), checkpoint())
    tab.type("Name", "Anne")
    tab.click("Add to the list")
    expect tab.texts(css(".person small")) == ["You enter their visits", "rosa@example.com"]

    tab.click("More for Anne")
    tab.click("Rename")
    tab.type("New name", "Ann")
    tab.click("Save")
    tab.click("Invite Ann")
    tab.type("Their email", "ann@example.com")
    tab.click("Send invitation")
    expect tab.texts(css(".person .badge")) == ["Invited", "Sewer"]

    anonymous().send(Server.reset.set_password(mailed_code("Ann", since), "a-password"))
    me = signed_in("Ann").send(Server.account.me())
    expect me.name == "Ann" and me.role is :wearer
  })
}

test "two people can't share an address, and nobody gets two" with scenarios {
  play(() => {
    rosa = as_sewer()
    ann = rosa.send(Server.people.add("Ann", "ann@example.com"))
    expect rosa.send(Server.people.add("Bo", "ann@example.com")) fails e
      and e.message == "Ann already uses that address."
    expect rosa.send(Server.people.add("Bo", "rosa@example.com")) fails _
    expect rosa.send(Server.people.invite(ann, "other@example.com")) fails e
      and e.message == "Ann has already been invited at another address."
    expect rosa.send(Server.people.list()).size == 2
  })
}

test "an invitation to the wrong address is withdrawn, and its link stops working" with scenarios {
  play(() => {
    (rosa, since) = (as_sewer(), checkpoint())
    ann = rosa.send(Server.people.add("Ann", "typo@example.com"))
    code = mailed_code("typo", since)
    rosa.send(Server.people.withdraw(ann))
    expect anonymous().send(Server.reset.set_password(code, "a-password")) fails _
    rosa.send(Server.people.invite(ann, "ann@example.com"))
  })
}

test "the sewer shares her list, takes it back, and locks someone out" with scenarios, test_tabs {
  play(() => {
    (ann, tab) = (invited("Ann").client, as_sewer().open_tab("/people"))
    expect ann.send(Server.people.list()) fails e and e.kind is :forbidden
    tab.click("More for Ann")
    tab.click("Make a sewer")
    tab.click("Share everything")
    expect ann.send(Server.people.list()).size == 2

    tab.click("More for Ann")
    tab.click("Make a wearer")
    expect ann.send(Server.people.list()) fails e and e.kind is :forbidden
    tab.click("More for Ann")
    tab.click("Lock out")
    expect ann.send(Server.account.me()) fails e and e.kind is :signed_out
  })
}

test "the sewer can't demote herself or lock herself out" with scenarios {
  play(() => {
    rosa = as_sewer()
    id = rosa.send(Server.account.me()).id
    expect rosa.send(Server.people.set_role(id, :wearer)) fails e and e.kind is :forbidden
    expect rosa.send(Server.people.set_locked_out(id, true)) fails e and e.kind is :forbidden
  })
}
