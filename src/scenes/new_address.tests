// Inviting someone who is locked out at a new address.
import calls { Seen }
import tasks
import server/scenarios { TestClient, anonymous, as_user, checkpoint, kill, start, wait }
import ../account { address_of, as_sewer, mailed_code, signed_in }
import ../garments { add_skirt }
import ../main { march, play }
import ../people { Person, Wearer, invited }
import ../progress { record, tick }
import ../reset
import ../visits { come }

with scenarios

fn entry_of(sewer: TestClient, id: Str) -> Person {
  sewer.send(Server.people.list()).first_where(it => it.id == id) else panic("they're on the list")
}

fn lock_out(sewer: TestClient, id: Str) { sewer.send(Server.people.set_locked_out(id, true)) }

fn invite_at(sewer: TestClient, id: Str, email: Str) {
  sewer.send(Server.people.replace_account(Seen.of(entry_of(sewer, id)), email))
}

// Chooses a password by the link in a mail, and signs in.
fn accept(mailbox: Str, since: scenarios.Checkpoint) -> TestClient {
  anonymous().send(Server.reset.set_password(mailed_code(mailbox, since), "a-password"))
  signed_in(mailbox)
}

fn sign_in(mailbox: Str) {
  anonymous().send(Server.account.sign_in(address_of(mailbox), "a-password"))
}

test "someone who is invited at a new address keeps all that's theirs, and the old account ends" {
  play(() => {
    (rosa, maya) = (as_sewer(), invited("Maya"))
    skirt = add_skirt(rosa, maya.id)
    tick(rosa, skirt, [1, 2])
    record(rosa, skirt, 3)
    come(maya.client, maya.id, march(13), "After lunch")
    garments_before = maya.client.send(Server.garments.list())
    visits_before = maya.client.send(Server.visits.upcoming())
    asked = checkpoint()
    anonymous().send(Server.reset.send_link("maya@example.com"))
    old_link = mailed_code("maya", asked)

    lock_out(rosa, maya.id)
    since = checkpoint()
    invite_at(rosa, maya.id, "maya.new@example.com")
    now_maya = accept("maya.new", since)
    if each(false, true) {
      kill()
      start([])
    }

    expect now_maya.send(Server.account.me()).name == "Maya"
    expect now_maya.send(Server.garments.list()) == garments_before
    expect now_maya.send(Server.visits.upcoming()) == visits_before

    // Letting her back in now means the new account.
    rosa.send(Server.people.set_locked_out(maya.id, false))
    expect maya.client.send(Server.garments.list()) fails e and e.kind is :signed_out
    expect anonymous().send(Server.reset.set_password(old_link, "a-password")) fails _
    expect sign_in("maya") fails e and e.message == "Those details don't match an account."
    anonymous().send(Server.reset.send_link("maya@example.com"))
    wait(1m)
    expect since.outgoing_calls("MAIL maya@").is_empty()
  })
}

test "an address that's invalid or in use is refused, and nothing changes" {
  play(() => {
    (rosa, maya, _) = (as_sewer(), invited("Maya"), invited("Leo"))
    first = checkpoint()
    _ = rosa.send(Server.people.add("Al", "al@example.com"))
    als_link = mailed_code("al", first)
    rosa.send(Server.people.set_role(maya.id, :sewer))
    lock_out(rosa, maya.id)
    (before, since) = (rosa.send(Server.people.list()), checkpoint())
    in_use = ["leo", "al", "rosa", "maya", "MAYA"].map(name => "{name}@example.com")
    for email in in_use + ["", "maya"] {
      expect invite_at(rosa, maya.id, email) fails e and e.kind is :invalid
    }

    wait(1m)
    expect rosa.send(Server.people.list()) == before and since.outgoing_calls("MAIL").is_empty()
    anonymous().send(Server.reset.set_password(als_link, "a-password"))
    rosa.send(Server.people.set_locked_out(maya.id, false))
    expect signed_in("maya").send(Server.account.me()).role is :sewer
  })
}

test "only someone who is locked out gets a new account, and only by being asked for one" {
  play(() => {
    (rosa, maya, leo) = (as_sewer(), invited("Maya"), invited("Leo"))
    _ = rosa.send(Server.people.add("Al", "al@example.com"))
    _ = rosa.send(Server.people.add("Junie", none))
    lock_out(rosa, leo.id)
    before = rosa.send(Server.people.list())
    for person in before {
      if person.id == leo.id { continue }
      expect invite_at(rosa, person.id, "new@example.com") fails e and e.kind is :invalid
    }

    expect rosa.send(Server.people.invite(leo.id, "new@example.com")) fails e
      and e.message == "Leo has already been invited at another address."
    stealing = Server.people.replace_account(Seen.of(entry_of(rosa, leo.id)), "new@example.com")
    expect maya.client.send(stealing) fails e and e.kind is :forbidden
    expect rosa.send(Server.people.list()) == before
  })
}

test "the new invitation can be sent again or withdrawn, like any other" {
  play(() => {
    (rosa, maya) = (as_sewer(), invited("Maya"))
    lock_out(rosa, maya.id)
    first = checkpoint()
    invite_at(rosa, maya.id, "typo@example.com")
    _ = mailed_code("typo", first)
    again = checkpoint()
    rosa.send(Server.people.invite(maya.id, "typo@example.com"))
    link = mailed_code("typo", again)
    rosa.send(Server.people.withdraw(maya.id))
    expect anonymous().send(Server.reset.set_password(link, "a-password")) fails _
    expect entry_of(rosa, maya.id).account is none and sign_in("maya") fails _
  })
}

test "an old screen can't end an account that has since taken the place of the one it shows" {
  play(() => {
    (rosa, maya) = (as_sewer(), invited("Maya"))
    lock_out(rosa, maya.id)
    (seen, since) = (Seen.of(entry_of(rosa, maya.id)), checkpoint())
    invite_at(rosa, maya.id, "maya.new@example.com")
    _ = accept("maya.new", since)
    lock_out(rosa, maya.id)
    expect rosa.send(Server.people.replace_account(seen, "other@example.com")) fails e
      and e.code == "changed_elsewhere"
  })
}

test "when devices replace an account and let it back in at once, just one address is left" {
  play(() => {
    (rosa, maya) = (as_sewer(), invited("Maya"))
    lock_out(rosa, maya.id)
    seen = Seen.of(entry_of(rosa, maya.id))
    racing = [
      Server.people.replace_account(seen, "one@example.com"),
      Server.people.replace_account(seen, "two@example.com"),
      Server.people.set_locked_out(maya.id, false),
    ]
    simulate(only: [], () => {
      went = tasks.map_index(3, i => rosa.post_call(racing[i]).status() == 200)
      expect not (went[0] and went[1])
      mailbox = if went[0] { "one" } else if went[1] { "two" } else { "maya" }
      expect entry_of(rosa, maya.id).account?.email == address_of(mailbox)
      expect (anonymous()
            .post_call(Server.account.sign_in("maya@example.com", "a-password"))
            .status()
          == 200)
        == (mailbox == "maya")
    })
  })
}

test "the settings don't bring back a first sewer whose account was replaced" {
  play(() => {
    (rosa, ann) = (as_sewer(), invited("Ann"))
    rosa_id = rosa.send(Server.account.me()).id
    rosa.send(Server.people.set_role(ann.id, :sewer))
    lock_out(ann.client, rosa_id)
    invite_at(ann.client, rosa_id, "rosa.new@example.com")
    kill()
    start([])
    expect sign_in("rosa") fails _
    expect ann.client.send(Server.people.list()).map(it => it.account?.role) == [:wearer, :sewer]
  })
}
