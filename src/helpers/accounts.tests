// Inviting people, and signing in as them.
import server/scenarios {
  Checkpoint, TestClient, anonymous, as_user, becomes_true, checkpoint, last_as_reply,
}
import ../account
import ../people { Name }
import ../reset

pub fn address_of(name: Str) -> Text { "{name.lower_ascii()}@example.com" }

// Returns the code in the newest mail to them, which starts with a link that ends in it.
pub fn mailed_code(name: Str, since: Checkpoint) -> Text {
  to_them: Text = "MAIL {address_of(name)}"
  expect becomes_true(20s, () => not since.outgoing_calls(to_them).is_empty())
  line = copy last_as_reply(since.outgoing_calls(to_them)).body.lines()[0]
  Text(line.cut('#').1 else line)
}

pub fn signed_in(name: Str) -> TestClient {
  signing_in = Server.account.sign_in(address_of(name), "a-password")
  as_user(name).with_login(anonymous().post_call(signing_in))
}

// The settings in `play` make Rosa the sewer.
pub fn as_sewer() -> TestClient { signed_in("Rosa") }

pub data Wearer { id: Text, client: TestClient }

// Has the sewer add and invite someone, who then signs in.
pub fn invited(name: Name) -> Wearer {
  (rosa, since) = (as_sewer(), checkpoint())
  id = rosa.send(Server.people.add(name, address_of(name)))
  anonymous().send(Server.reset.set_password(mailed_code(name, since), "a-password"))
  Wearer { id, client: signed_in(name) }
}
