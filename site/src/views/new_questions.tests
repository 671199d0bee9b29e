// Whom the drill's new questions are about, given who's coming and the roll call's switch.
import test_tabs { css, open_tab }
import ../helpers { flos_family, heading, open_with }
import ../kinship/family { Family }
import ../kinship/finders { id_in }
import ../kinship/roster
import ./drill_steps { climb, practicing }

with test_tabs

// Flo's family, with these people marked as not coming too.
fn without(names: [Str]) -> Family {
  var family = roster.read(flos_family)
  for name in names { family.set_coming(id_in(family, name), false) }

  family
}

test "new questions leave out whoever isn't coming, but practice and its climb don't" {
  set_time_limit(120s)
  tab = open_with(without(["Cy"]))
  for _ in 0..20 {
    expect heading(tab).starts_with("What is ")
    expect not heading(tab).contains("Cy") and not heading(tab).contains("Ann")
    tab.reload()
  }

  for (subject, parent) in [("Cy", "Ann"), ("Ed", "Cy")] {
    practice = practicing(subject, "Flo", own: without(["Cy"]))
    practice.click("I’m not sure")
    climb(practice, subject, parent)
  }
}

test "the drill says so if no two people who are coming are related" {
  tab = open_with(without(["Bob", "Cy", "Di", "Ed"]))
  expect heading(tab) == "No two people who are coming are related"
  tab.click("Say who’s coming")
  expect heading(tab) == "What everyone is to"
}

test "the roll call stays on after a reload, and asks what each guest is to me" {
  tab = open_tab("/")
  tab.click("Roll call")
  for _ in 0..6 {
    expect heading(tab).ends_with(" to Maya?")
    tab.click("I’m not sure")
    tab.reload()
  }
}

test "the roll call's setting is read from its saved name, and a reload keeps the shuffle" {
  tab = open_tab("/")
  tab.store(:local, "settings", `{"hides_tree": false, "is_about_me": true}`)
  tab.reload()
  expect tab.is_checked("Roll call") and tab.texts(css(".purpose")) == ["Roll call"]
  asked = heading(tab)
  tab.reload()
  expect heading(tab) == asked and asked.ends_with(" to Maya?")
  tab.click("Roll call")
  expect tab.count(css(".purpose")) == 0 and heading(tab) != asked
}
