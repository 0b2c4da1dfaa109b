// The people in a scene: someone who has joined, a gardener with her patio, and her helper.
import test_tabs { BrowserTab }
import server/scenarios {
  Checkpoint, Reply, TestClient, anonymous, as_user, becomes_true, checkpoint, last_as_reply,
}
import ../account
import ../helpers
import ../patios

// `Server.FILE.NAME(…)` makes the call that the page would. A client's `send` sends it and returns
// the result, or fails as it would on the page. `post_call` returns the whole reply.
pub fn joined(name: Str) -> TestClient {
  since = checkpoint()
  _ = post_join(name, none)
  as_user(name).with_login(post_join(name, mailed_code(name, since)))
}

pub fn post_join(name: Str, code: Text?) -> Reply {
  anonymous().post_call(Server.account.join(name, "{name}@example.com", "a-password", code))
}

// Returns the code in the newest mail to them, which starts with that or with a link that ends in
// it.
pub fn mailed_code(name: Str, since: Checkpoint) -> Text {
  to_them: Text = "MAIL {name.lower_ascii()}@example.com"
  expect becomes_true(20s, () => not since.outgoing_calls(to_them).is_empty())
  line = copy last_as_reply(since.outgoing_calls(to_them)).body.lines()[0]
  Text(line.cut('#').1 else line)
}

pub fn signed_in(name: Str) -> TestClient {
  signing_in = Server.account.sign_in("{name}@example.com", "a-password")
  as_user(name).with_login(anonymous().post_call(signing_in))
}

pub fn join_by_form(tab: BrowserTab, name: Str) {
  tab.click("Create an account")
  tab.type("Email", "{name}@example.com")
  tab.type("Name", name)
  tab.type("Password", "a-password")
  since = checkpoint()
  tab.click("Join")
  tab.type("Code", mailed_code(name, since))
  tab.click("Join")
}

pub fn sign_in_by_form(tab: BrowserTab, name: Str, password: Str) {
  tab.type("Email", "{name}@example.com")
  tab.type("Password", password)
  tab.click("Sign in")
}

// Returns Maya, and the id of the patio that she has set up.
pub fn gardener(usual_limit: Int = 8, zone: Str = "UTC") -> (TestClient, Text) {
  maya = joined("Maya")
  patio = maya.send(Server.patios.set_up(zone, usual_limit))
  (maya, patio)
}

// Returns someone new who has accepted the gardener's invitation.
pub fn helper_of(maya: TestClient, patio: Str, name: Str = "Sam") -> TestClient {
  newcomer = joined(name)
  newcomer.send(Server.helpers.accept(patio, new_code(maya, patio)))
  newcomer
}

pub fn new_code(maya: TestClient, patio: Str) -> Text {
  maya.send(Server.helpers.invite(patio))
  maya.send(Server.helpers.team(patio)).invitation?.code else panic("she has just made one")
}

pub fn helper_id(maya: TestClient, patio: Str, name: Str) -> Text {
  helpers = maya.send(Server.helpers.team(patio)).helpers
  helpers.first_where(person => person.name == name)?.id else panic("{name} isn't a helper")
}
