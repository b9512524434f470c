// The people in a scene, and their accounts.
import test_tabs { BrowserTab }
import server/scenarios {
  Checkpoint, Reply, TestClient, anonymous, as_user, becomes_true, checkpoint, last_as_reply,
}
import ../account
import ../reset

// `Server.FILE.NAME(…)` makes the call that the page would. A client's `send` sends it and returns
// the result, or fails as it would on the page. `post_call` returns the whole reply.
pub fn joined(name: Str) -> TestClient { joined_as(name, name) }

// Returns someone for each name, which may repeat, or be one that no address could hold.
pub fn people_called(names: [Str]) -> List<TestClient> {
  List.filled_by(names.size, at => joined_as("person-{at}", names[at]))
}

fn joined_as(login: Str, name: Str) -> TestClient {
  since = checkpoint()
  _ = post_join(login, name, none)
  as_user(login).with_login(post_join(login, name, mailed_code(login, since)))
}

pub fn post_join(login: Str, name: Str, code: Text?) -> Reply {
  anonymous().post_call(Server.account.join(name, "{login}@example.com", "a-password", code))
}

pub fn name_of(person: TestClient) -> Text { person.send(Server.account.my_name()) }

// Returns the code in the newest mail to them, which starts with that or with a link that ends in
// it.
pub fn mailed_code(name: Str, since: Checkpoint) -> Text {
  to_them: Text = "MAIL {name.lower_ascii()}@example.com"
  expect becomes_true(20s, () => not since.outgoing_calls(to_them).is_empty())
  line = copy last_as_reply(since.outgoing_calls(to_them)).body.lines()[0]
  Text(line.cut('#').1 else line)
}

// `sender` uses the link that's mailed to `name`, who is then signed out everywhere.
pub fn reset_password(sender: TestClient, name: Str) {
  since = checkpoint()
  sender.send(Server.reset.send_link("{name}@example.com"))
  sender.send(Server.reset.set_password(mailed_code(name, since), "another-password"))
}

pub fn join_by_form(tab: BrowserTab, name: Str) {
  tab.click("Create an account")
  tab.type("Email", "{name}@example.com")
  tab.type("Name", name)
  tab.type("Password", "a-password")
  since = checkpoint()
  tab.click("Join")
  tab.type("Code", mailed_code(name, since))
  tab.click("Join")
}

pub fn sign_in_by_form(tab: BrowserTab, name: Str, password: Str) {
  tab.type("Email", "{name}@example.com")
  tab.type("Password", password)
  tab.click("Sign in")
}
