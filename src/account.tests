// Scenes get their users from `signed_in`, and from `invited` and `new_relative` in people.tests.
import test_tabs { BrowserTab, css, open_tab }
import server/scenarios {
  Checkpoint, TestClient, anonymous, as_user, becomes_true, checkpoint, last_as_reply,
}
import ./cast { asked }
import ./main { play }
import ./notices { inbox }
import ./people { new_relative }
import ./spelling

// Returns the code in the newest mail to them, which starts with a link that ends in it.
pub fn mailed_code(name: Str, since: Checkpoint) -> Text {
  to_them: Text = "MAIL {name.lower_ascii()}@example.com"
  expect becomes_true(20s, () => not since.outgoing_calls(to_them).is_empty())
  line = copy last_as_reply(since.outgoing_calls(to_them)).body.lines()[0]
  Text(line.cut('#').1 else panic("it has no link"))
}

// The settings in `play` add an admin, who is `signed_in("admin")`.
//
// `Server.FILE.NAME(…)` makes the call that the page would. A client's `send` sends it and returns
// the result, or fails as it would on the page. `post_call` returns the whole reply.
pub fn signed_in(name: Str) -> TestClient {
  signing_in = Server.account.sign_in("{name}@example.com", "a-password")
  as_user(name).with_login(anonymous().post_call(signing_in))
}

pub fn sign_in_by_form(tab: BrowserTab, name: Str, password: Str) {
  tab.type("Email", "{name}@example.com")
  tab.type("Password", password)
  tab.click("Sign in")
}

test "signing in takes the right password, which its owner can change" with scenarios, test_tabs {
  play(() => {
    (_, tab) = (new_relative("ann"), open_tab("/"))
    sign_in_by_form(tab, "ann", "a-wrong-one")
    expect tab.is_visible("Those details don't match an account.")
    sign_in_by_form(tab, "ann", "a-password")
    tab.visit("/account")
    tab.type("Current password", "a-password")
    tab.type("New password", "another-password")
    tab.click("Change password")
    expect tab.is_visible("Your password has been changed.")
  })
}

test "a visitor can only sign in, and a call to join is refused and mails nobody"
    with scenarios, test_tabs {
  play(() => {
    expect open_tab("/").texts(css("button")) == ["Sign in"]

    since = checkpoint()
    code = each(none, some(Text("")), some(Text("k7qm-2x9d-ht4b")))
    reply = anonymous().post_call(Server.account.join("mal", "mal@example.com", "a-password", code))
    expect reply.status() == 403 and reply.contains("You need an invitation to join.")
    expect inbox("mal", since).is_empty()
    expect anonymous().send(Server.account.sign_in("mal@example.com", "a-password")) fails _
  })
}

test "someone can change the name that others see" with scenarios, test_tabs {
  play(() => {
    (cast, tab) = (asked(), signed_in("admin").open_tab("/account"))
    tab.type("Your name", "Marit")
    tab.click("Save name")
    expect cast.ann.send(Server.spelling.get(cast.id)).painter == "Marit"
  })
}
