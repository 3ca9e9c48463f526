// The example in README.md, step by step in one tab. If this has to change, so does that.
import test_tabs { BrowserTab, css, open_tab }
import server/scenarios { Checkpoint, checkpoint }
import ./account { mailed_code, sign_in_by_form }
import ./forms { fill_in, notes }
import ./main { play }

with scenarios, test_tabs

fn accept_and_answer(tab: BrowserTab, name: Str, since: Checkpoint, given_names: Str) {
  tab.visit("/reset#{mailed_code(name, since)}")
  tab.type("Password", "a-password")
  tab.click("Set password")
  tab.click("Sign in with it")
  sign_in_by_form(tab, name, "a-password")
  tab.click("For the new baby")
  fill_in(tab, given_names, date: ("3", "4", "2026"))
  tab.type("Place of birth", "Delft")
  tab.click("Send my answers")
}

fn retype_and_sign_out(tab: BrowserTab, next_step: Str) {
  tab.type("Given names", "Zoë")
  tab.click("Send my answers")
  expect tab.is_visible(next_step)
  tab.click("Sign out")
}

test "the README's example takes a plate through a dispute to a locked sheet" {
  play(() => {
    (tab, since) = (open_tab("/"), checkpoint())
    sign_in_by_form(tab, "admin", "a-password")
    tab.click("New plate")
    tab.type("Order name", "De Vries")
    tab.type("Message to the relatives", "For the new baby")
    for (who, name) in [("First", "Ann"), ("Second", "Bo")] {
      tab.type("{who} relative's name", name)
      tab.type("{who} relative's email", "{name.lower_ascii()}@example.com")
    }

    tab.click("Ask them both")

    accept_and_answer(tab, "ann", since, "Zoë")
    expect tab.is_visible("Waiting for Bo")
    accept_and_answer(tab, "bo", since, "Zoe")
    expect tab.count(css(".badge.success")) == 3 and notes(tab) == ["An accent differs."]
    expect tab.texts(css(".differs .tile")) == ["ë", "e"]

    retype_and_sign_out(tab, "Waiting for Ann")
    sign_in_by_form(tab, "ann", "a-password")
    tab.click("For the new baby")
    retype_and_sign_out(tab, "You agree on every line")

    sign_in_by_form(tab, "admin", "a-password")
    for step in ["De Vries", "Read and lock", "Lock the inscription", "Lock it"] { tab.click(step) }
    expect tab.texts(css(".letters")) == ["Zoë", "de Vries", "3 april 2026", "Delft"]
    expect tab.texts(css(".notes li")) == ["ë: e with two dots above"] and tab.is_visible("Print")
  })
}
