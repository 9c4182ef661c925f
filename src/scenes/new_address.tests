// Inviting someone who is locked out at a new address.
import calls { Seen }
import tasks
import test_tabs { BrowserTab, css }
import server/scenarios { TestClient, anonymous, checkpoint, kill, start, wait }
import ../account
import ../garments
import ../helpers/accounts { address_of, as_sewer, invited, mailed_code, signed_in }
import ../helpers/playing { march, play }
import ../helpers/requests { add_skirt, come, details_of, record, tick }
import ../helpers/screens { sign_in_by_form }
import ../people { Person }
import ../reset
import ../visits

with scenarios

fn entry_of(sewer: TestClient, id: Str) -> Person {
  sewer.send(Server.people.list()).first_where(it => it.id == id) else panic("they're on the list")
}

fn lock_out(sewer: TestClient, id: Str) { sewer.send(Server.people.set_locked_out(id, true)) }

fn invite_at(sewer: TestClient, id: Str, email: Str) {
  sewer.send(Server.people.replace_account(Seen.of(entry_of(sewer, id)), email))
}

// Chooses a password by the link in a mail, and signs in.
fn accept(mailbox: Str, since: scenarios.Checkpoint) -> TestClient {
  anonymous().send(Server.reset.set_password(mailed_code(mailbox, since), "a-password"))
  signed_in(mailbox)
}

fn sign_in(mailbox: Str) {
  anonymous().send(Server.account.sign_in(address_of(mailbox), "a-password"))
}

test "someone who is invited at a new address keeps all that's theirs, and the old account ends" {
  play(() => {
    (rosa, maya) = (as_sewer(), invited("Maya"))
    skirt = add_skirt(rosa, maya.id)
    tick(rosa, skirt, [1, 2])
    record(rosa, skirt, 3)
    come(maya.client, maya.id, march(13), "After lunch")
    garments_before = maya.client.send(Server.garments.list())
    visits_before = maya.client.send(Server.visits.upcoming())
    asked = checkpoint()
    anonymous().send(Server.reset.send_link("maya@example.com"))
    old_link = mailed_code("maya", asked)

    lock_out(rosa, maya.id)
    since = checkpoint()
    invite_at(rosa, maya.id, "maya.new@example.com")
    now_maya = accept("maya.new", since)
    if each(false, true) {
      kill()
      start([])
    }

    expect now_maya.send(Server.account.me()).name == "Maya"
    expect now_maya.send(Server.garments.list()) == garments_before
    expect now_maya.send(Server.visits.upcoming()) == visits_before

    // Letting her back in now means the new account.
    rosa.send(Server.people.set_locked_out(maya.id, false))
    expect maya.client.send(Server.garments.list()) fails e and e.kind is :signed_out
    expect anonymous().send(Server.reset.set_password(old_link, "a-password")) fails _
    expect sign_in("maya") fails e and e.message == "Those details don't match an account."
    anonymous().send(Server.reset.send_link("maya@example.com"))
    wait(1m)
    expect since.outgoing_calls("MAIL maya@").is_empty()
  })
}

test "an address that's invalid or in use is refused, and nothing changes" {
  play(() => {
    (rosa, maya, _) = (as_sewer(), invited("Maya"), invited("Leo"))
    first = checkpoint()
    _ = rosa.send(Server.people.add("Al", "al@example.com"))
    als_link = mailed_code("al", first)
    rosa.send(Server.people.set_role(maya.id, :sewer))
    lock_out(rosa, maya.id)
    (before, since) = (rosa.send(Server.people.list()), checkpoint())
    in_use = ["leo", "al", "rosa", "maya", "MAYA"].map(name => "{name}@example.com")
    for email in in_use + ["", "maya"] {
      expect invite_at(rosa, maya.id, email) fails e and e.kind is :invalid
    }

    wait(1m)
    expect rosa.send(Server.people.list()) == before and since.outgoing_calls("MAIL").is_empty()
    anonymous().send(Server.reset.set_password(als_link, "a-password"))
    rosa.send(Server.people.set_locked_out(maya.id, false))
    expect signed_in("maya").send(Server.account.me()).role is :sewer
  })
}

test "only someone who is locked out gets a new account, and only by being asked for one" {
  play(() => {
    (rosa, maya, leo) = (as_sewer(), invited("Maya"), invited("Leo"))
    _ = rosa.send(Server.people.add("Al", "al@example.com"))
    _ = rosa.send(Server.people.add("Junie", none))
    lock_out(rosa, leo.id)
    before = rosa.send(Server.people.list())
    for person in before {
      if person.id == leo.id { continue }
      expect invite_at(rosa, person.id, "new@example.com") fails e and e.kind is :invalid
    }

    expect rosa.send(Server.people.invite(leo.id, "new@example.com")) fails e
      and e.message == "Leo has already been invited at another address."
    stealing = Server.people.replace_account(Seen.of(entry_of(rosa, leo.id)), "new@example.com")
    expect maya.client.send(stealing) fails e and e.kind is :forbidden
    expect rosa.send(Server.people.list()) == before
  })
}

test "the new invitation can be sent again or withdrawn, like any other" {
  play(() => {
    (rosa, maya) = (as_sewer(), invited("Maya"))
    lock_out(rosa, maya.id)
    first = checkpoint()
    invite_at(rosa, maya.id, "typo@example.com")
    _ = mailed_code("typo", first)
    again = checkpoint()
    rosa.send(Server.people.invite(maya.id, "typo@example.com"))
    link = mailed_code("typo", again)
    rosa.send(Server.people.withdraw(maya.id))
    expect anonymous().send(Server.reset.set_password(link, "a-password")) fails _
    expect entry_of(rosa, maya.id).account is none and sign_in("maya") fails _
  })
}

test "an old screen can't end an account that has since taken the place of the one it shows" {
  play(() => {
    (rosa, maya) = (as_sewer(), invited("Maya"))
    lock_out(rosa, maya.id)
    (seen, since) = (Seen.of(entry_of(rosa, maya.id)), checkpoint())
    invite_at(rosa, maya.id, "maya.new@example.com")
    _ = accept("maya.new", since)
    lock_out(rosa, maya.id)
    expect rosa.send(Server.people.replace_account(seen, "other@example.com")) fails e
      and e.code == "changed_elsewhere"
  })
}

test "when devices replace an account and let it back in at once, just one address is left" {
  play(() => {
    (rosa, maya) = (as_sewer(), invited("Maya"))
    lock_out(rosa, maya.id)
    seen = Seen.of(entry_of(rosa, maya.id))
    racing = [
      Server.people.replace_account(seen, "one@example.com"),
      Server.people.replace_account(seen, "two@example.com"),
      Server.people.set_locked_out(maya.id, false),
    ]
    simulate(only: [], () => {
      went = tasks.map_index(3, i => rosa.post_call(racing[i]).status() == 200)
      expect not (went[0] and went[1])
      mailbox = if went[0] { "one" } else if went[1] { "two" } else { "maya" }
      expect entry_of(rosa, maya.id).account?.email == address_of(mailbox)
      expect (anonymous()
            .post_call(Server.account.sign_in("maya@example.com", "a-password"))
            .status()
          == 200)
        == (mailbox == "maya")
    })
  })
}

test "the settings don't bring back a first sewer whose account was replaced" {
  play(() => {
    (rosa, ann) = (as_sewer(), invited("Ann"))
    rosa_id = rosa.send(Server.account.me()).id
    rosa.send(Server.people.set_role(ann.id, :sewer))
    lock_out(ann.client, rosa_id)
    invite_at(ann.client, rosa_id, "rosa.new@example.com")
    kill()
    start([])
    expect sign_in("rosa") fails _
    expect ann.client.send(Server.people.list()).map(it => it.account?.role) == [:wearer, :sewer]
  })
}

fn start_inviting(tab: BrowserTab, name: Str, email: Str) {
  tab.click("More for {name}")
  tab.click("Invite at a new address")
  tab.type("New email", email)
  tab.click("Send invitation")
}

test "the sewer is asked before an account ends, and its wearer carries on at the new address"
    with test_tabs {
  play(() => {
    (rosa, maya, _) = (as_sewer(), invited("Maya"), invited("Leo"))
    dress = rosa.send(Server.garments.add(maya.id, details_of("Sundress", :dress), :usual_steps))
    tick(rosa, dress, [1])
    come(maya.client, maya.id, march(13), "After lunch")
    (tab, since) = (rosa.open_tab("/people"), checkpoint())
    tab.click("More for Maya")
    expect not tab.is_visible("Invite at a new address")
    tab.click("Lock out")

    start_inviting(tab, "Maya", "leo@example.com")
    tab.click("End it and invite")
    expect tab.texts(css("dialog .form-error"))
      == ["That name or email address already has an account."]
    tab.type("New email", "maya.new@example.com")
    tab.click("Send invitation")
    expect tab.is_visible("End Maya's old account for good?")
    tab.press("escape")
    expect entry_of(rosa, maya.id).account is some(account)
      and account.email == "maya@example.com"
      and account.standing is :locked_out

    tab.click("Send invitation")
    tab.click("End it and invite")
    expect tab.texts(css(".person small"))
      == ["leo@example.com", "maya.new@example.com", "rosa@example.com"]
    expect tab.texts(css(".person .badge")) == ["Invited", "Sewer"]
      and not tab.is_visible("New email")

    hers = accept("maya.new", since).open_tab("/garments/{dress}", browser: "phone")
    expect hers.texts(css(".ticked .step-title")) == ["Cut out the pieces"]
    hers.click("My visits")
    expect hers.texts(css(".visit .day-tile > *")) == ["Mar", "13"]
      and hers.is_visible("After lunch")
    expect sign_in("maya") fails _
  })
}

test "an account that changes while she's being asked isn't ended" with test_tabs {
  play(() => {
    (rosa, maya) = (as_sewer(), invited("Maya"))
    lock_out(rosa, maya.id)
    (tab, since) = (rosa.open_tab("/people"), checkpoint())
    start_inviting(tab, "Maya", "other@example.com")
    invite_at(rosa, maya.id, "maya.new@example.com")
    _ = accept("maya.new", since)
    lock_out(rosa, maya.id)
    wait(10s)
    tab.click("End it and invite")
    expect entry_of(rosa, maya.id).account?.email == "maya.new@example.com"

    tab.click("Send invitation")
    tab.click("End it and invite")
    expect entry_of(rosa, maya.id).account?.email == "other@example.com"
  })
}

test "whoever took another's invitation gets nothing of theirs by joining at that address"
    with test_tabs {
  play(() => {
    (rosa, first) = (as_sewer(), checkpoint())
    ann = rosa.send(Server.people.add("Ann", "sam@example.com"))
    skirt = add_skirt(rosa, ann, "Secret skirt")
    come(rosa, ann, march(13), "Secret visit")
    old_sam = accept("sam", first)
    rosa.send(Server.people.set_role(ann, :sewer))
    left_open =
      test_tabs.open_tab(each("/garments/{skirt}", "/garments", "/visits"), browser: "sam")
    sign_in_by_form(left_open, "sam", "a-password")
    expect left_open.screen().contains("Secret")

    lock_out(rosa, ann)
    since = checkpoint()
    invite_at(rosa, ann, "ann@example.com")
    now_ann = accept("ann", since)
    expect now_ann.send(Server.account.me()).role is :wearer
    expect now_ann.send(Server.garments.list()).size == 1

    _ = rosa.send(Server.people.add("Sam", "sam@example.com"))
    sam = accept("sam", since)
    me = sam.send(Server.account.me())
    expect me.name == "Sam" and me.role is :wearer
    expect sam.send(Server.garments.list()).is_empty()
      and sam.send(Server.visits.upcoming()).is_empty()
    expect sam.send(Server.garments.one(skirt)) fails e and e.kind is :not_found
    expect old_sam.send(Server.garments.one(skirt)) fails e and e.kind is :signed_out

    wait(30s)
    expect not left_open.screen().contains("Secret")
    signing_in = if each(true, false) { left_open } else { test_tabs.open_tab("/", browser: "sam") }
    sign_in_by_form(signing_in, "sam", "a-password")
    wait(30s)
    expect not left_open.has_text(css("body"), "Secret") and not left_open.is_visible("Sign in")
  })
}
