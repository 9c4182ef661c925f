import tasks
import test_tabs { becomes_true, css }
import server/scenarios { TestClient, anonymous, as_user, checkpoint, start, wait }
import ./account
import ./helpers/accounts { as_sewer, invited, mailed_code, signed_in }
import ./helpers/playing { play }
import ./people
import ./reset

test "the sewer adds someone, renames them, and invites them later" with scenarios, test_tabs {
  play(() => {
    (tab, since) = (as_sewer().open_tab("/people"), checkpoint())
    tab.type("Name", "Anne")
    tab.click("Add to the list")
    expect tab.texts(css(".person small")) == ["You enter their visits", "rosa@example.com"]

    tab.click("More for Anne")
    tab.click("Rename")
    tab.type("New name", "Ann")
    tab.click("Save")
    tab.click("Invite Ann")
    tab.type("Their email", "ann@example.com")
    tab.click("Send invitation")
    expect tab.texts(css(".person .badge")) == ["Invited", "Sewer"]

    anonymous().send(Server.reset.set_password(mailed_code("Ann", since), "a-password"))
    me = signed_in("Ann").send(Server.account.me())
    expect me.name == "Ann" and me.role is :wearer
  })
}

test "two people can't share an address, and nobody gets two" with scenarios {
  play(() => {
    rosa = as_sewer()
    ann = rosa.send(Server.people.add("Ann", "ann@example.com"))
    expect rosa.send(Server.people.add("Bo", "ann@example.com")) fails e
      and e.message == "Ann already uses that address."
    expect rosa.send(Server.people.add("Bo", "rosa@example.com")) fails _
    expect rosa.send(Server.people.invite(ann, "other@example.com")) fails e
      and e.message == "Ann has already been invited at another address."
    expect rosa.send(Server.people.list()).size == 2
  })
}

test "an invitation to the wrong address is withdrawn, and its link stops working" with scenarios {
  play(() => {
    (rosa, since) = (as_sewer(), checkpoint())
    ann = rosa.send(Server.people.add("Ann", "typo@example.com"))
    code = mailed_code("typo", since)
    rosa.send(Server.people.withdraw(ann))
    expect anonymous().send(Server.reset.set_password(code, "a-password")) fails _
    rosa.send(Server.people.invite(ann, "ann@example.com"))
  })
}

test "the sewer shares her list, takes it back, and locks someone out" with scenarios, test_tabs {
  play(() => {
    (ann, tab) = (invited("Ann").client, as_sewer().open_tab("/people"))
    expect ann.send(Server.people.list()) fails e and e.kind is :forbidden
    tab.click("More for Ann")
    tab.click("Make a sewer")
    tab.click("Share everything")
    expect ann.send(Server.people.list()).size == 2

    tab.click("More for Ann")
    tab.click("Make a wearer")
    expect ann.send(Server.people.list()) fails e and e.kind is :forbidden
    tab.click("More for Ann")
    tab.click("Lock out")
    expect ann.send(Server.account.me()) fails e and e.kind is :signed_out
  })
}

test "the sewer can't demote herself or lock herself out" with scenarios {
  play(() => {
    rosa = as_sewer()
    id = rosa.send(Server.account.me()).id
    expect rosa.send(Server.people.set_role(id, :wearer)) fails e and e.kind is :forbidden
    expect rosa.send(Server.people.set_locked_out(id, true)) fails e and e.kind is :forbidden
  })
}

fn names(rosa: TestClient) -> List<Text> {
  rosa.send(Server.people.list()).map(it => Text(it.name))
}

test "nobody is added or renamed to another person's name" with scenarios, test_tabs {
  play(() => {
    (_, _, rosa) = (invited("Maya"), invited("Leo"), as_sewer())
    (tab, since) = (rosa.open_tab("/people"), checkpoint())
    refusal = "Maya is already on the list. Add an initial to tell them apart."
    tab.type("Name", " maya ")
    tab.type("Email, if they have one", "other@example.com")
    tab.click("Add to the list")
    expect tab.texts(css(".form-error")) == [refusal]
    wait(1m)
    expect since.outgoing_calls("MAIL").is_empty()

    tab.click("More for Leo")
    tab.click("Rename")
    tab.type("New name", "MAYA")
    tab.click("Save")
    expect tab.texts(css("dialog .form-error")) == [refusal]
    expect names(rosa) == ["Rosa", "Maya", "Leo"]

    tab.type("New name", "LEO")
    tab.click("Save")
    tab.type("Name", "Maya B")
    tab.click("Add to the list")
    expect names(rosa) == ["Rosa", "Maya", "LEO", "Maya B"]
    _ = mailed_code("other", since)
  })
}

test "capitals and spaces are ignored in any alphabet, but accents count" with scenarios {
  play(() => {
    rosa = as_sewer()
    _ = rosa.send(Server.people.add("Éva", none))
    expect rosa.send(Server.people.add(each("éVA", "E\u{301}va", "\u{a0}Éva\t"), none)) fails e
      and e.message.starts_with("Éva is already on the list.")
    expect rosa.send(Server.people.add("Eva", none)) succeeds
  })
}

test "when two devices give out one name at once, just one of them does" with scenarios {
  play(() => {
    rosa = as_sewer()
    leo = rosa.send(Server.people.add("Leo", none))
    simulate(only: [], () => {
      replies = tasks.map_index(3, i => {
        if i == 0 {
          return rosa.post_call(Server.people.rename(leo, Edit.of("Leo", "Maya")))
        }

        rosa.post_call(Server.people.add("Maya", none))
      })

      expect replies.count(reply => reply.status() == 200) == 1
      expect names(rosa).count(name => name == "Maya") == 1
    })
  })
}

test "either of two people who share a name can be renamed, but no third can join them" {
  var db = State {}
  for id in ["first", "second"] { db.people.insert(id, state.Person { name: "Maya" }) }
  expect check_name_is_free(db, each("Maya B", "MAYA", "Maya"), now: "Maya") succeeds
  expect check_name_is_free(db, "Maya", now: "Leo") fails _
}

test "a sewer from the settings gets a number if her name is taken" {
  var db = State {}
  long = Name("x".repeat(40))
  for name in ["rosa", "Rosa 2", long] { db.people.insert(name, state.Person { name: Name(name) }) }
  expect [Name("Ann"), "Rosa", long].map(guess => free_name(db, guess))
    == ["Ann", "Rosa 3", "Sewer 2"]
}

test "a new ADMIN_EMAIL adds a sewer, even while another can sign in" with scenarios, test_tabs {
  play(() => {
    start(["ADMIN_EMAIL=rosa@other.example", "ADMIN_PASSWORD=another-password"])
    signing_in = Server.account.sign_in("rosa@other.example", "another-password")
    second = as_user("second").with_login(anonymous().post_call(signing_in))
    tab = each(as_sewer(), second).open_tab("/people")
    expect tab.texts(css(".person strong")) == ["Rosa", "Rosa 2"]
    expect tab.texts(css(".person small")) == ["rosa@example.com", "rosa@other.example"]
    expect tab.texts(css(".person .badge")) == ["Sewer", "Sewer"]
  })
}

test "someone is still Invited once their link's week is over, and can be invited again"
    with scenarios, test_tabs {
  play(() => {
    first = checkpoint()
    _ = as_sewer().send(Server.people.add("Leo", "leo@example.com"))
    expired = mailed_code("Leo", first)
    wait(8 * scenarios.day)
    expect anonymous().send(Server.reset.set_password(expired, "a-password")) fails _
    (tab, again) = (as_sewer().open_tab("/people"), checkpoint())
    expect tab.texts(css(".person .badge")) == ["Invited", "Sewer"]

    tab.click("More for Leo")
    tab.click("Invite again")
    anonymous().send(Server.reset.set_password(mailed_code("Leo", again), "a-password"))
    expect signed_in("Leo").send(Server.account.me()).name == "Leo"
    expect becomes_true(15s, () => tab.texts(css(".person .badge")) == ["Sewer"])
  })
}
