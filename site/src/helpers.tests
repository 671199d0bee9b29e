// Families and steps that several files of page tests share. The drill's steps are in
// views/drill_steps.tests.
import json
import test_tabs { BrowserTab, css, open_tab, role, wait }
import ./kinship/family { Family }
import ./kinship/finders { id_in }
import ./kinship/roster
import ./kinship/tree { Link }

// Ann and Bob aren't a couple, and only Ann is entered for Di.
pub const anns_family = `
  {"people": [
    {"name": "Ann", "gender": "female"},
    {"name": "Bob", "gender": "male"},
    {"name": "Cy", "gender": "male", "parents": ["Ann", "Bob"]},
    {"name": "Di", "gender": "female", "parents": ["Ann"]},
    {"name": "Ed", "gender": "male", "parents": ["Di"]}
  ]}
  `

// Cy and Gia aren't a couple, so Gia has no term to Flo.
pub const flos_family = `
  {"me": "Flo", "people": [
    {"name": "Ann", "gender": "female", "partners": ["Bob"], "is_coming": false},
    {"name": "Bob", "gender": "male"},
    {"name": "Cy", "gender": "male", "parents": ["Ann", "Bob"]},
    {"name": "Di", "gender": "female", "parents": ["Ann", "Bob"]},
    {"name": "Flo", "gender": "female", "parents": ["Di"]},
    {"name": "Gia", "gender": "female"},
    {"name": "Ed", "gender": "male", "parents": ["Cy", "Gia"]}
  ]}
  `

// Flo's family once everyone is coming, and Cy and Gia have a second son.
pub fn flos_family_with_abe() -> Family {
  var family = roster.read(flos_family).with_everyone_coming()
  abe = family.add_person("Abe", :male)
  for parent in ["Cy", "Gia"] {
    family.add_parent(Link { child: abe, parent: id_in(family, parent) })
  }

  family
}

// Cy's partner, Zoe, is his niece Flo's cousin.
pub const cys_marriage = `
  {"me": "Flo", "people": [
    {"name": "Flo", "gender": "female", "parents": ["Di", "Max"]},
    {"name": "Di", "gender": "female", "parents": ["Ann", "Bob"], "partners": ["Max"]},
    {"name": "Max", "gender": "male", "parents": ["Pam"]},
    {"name": "Pam", "gender": "female"},
    {"name": "Ann", "gender": "female", "partners": ["Bob"]},
    {"name": "Bob", "gender": "male"},
    {"name": "Cy", "gender": "male", "parents": ["Ann", "Bob"], "partners": ["Zoe"]},
    {"name": "Sue", "gender": "female", "parents": ["Pam"]},
    {"name": "Zoe", "gender": "female", "parents": ["Sue"]},
    {"name": "Ed", "gender": "male", "parents": ["Cy", "Zoe"]}
  ]}
  `

// Cy's grandmother has adopted her, so Cy is related to each of the others in two ways.
pub const raised_by_gran = `
  {"me": "Cy", "people": [
    {"name": "Gran", "gender": "female"},
    {"name": "Bea", "gender": "female", "parents": ["Gran"]},
    {"name": "Cy", "gender": "female", "parents": ["Bea"], "adoptive_parents": ["Gran"]}
  ]}
  `

// Presses each of these buttons in turn.
pub fn press_all(tab: BrowserTab, labels: [Str]) {
  for label in labels { tab.click(role(:button, label)) }
}

pub fn heading(tab: BrowserTab) -> Text { tab.texts(css("main h2")).join(" | ") }

// Opens the editor on a new family, which has just Ada.
pub fn start_family() -> BrowserTab {
  tab = open_tab("/")
  tab.click("Enter your own")
  tab.type("Your name", "Ada")
  press_all(tab, ["she", "Start my family"])
  tab
}

// Opens the page with this as the person's own family.
pub fn open_with(own: Family) -> BrowserTab {
  tab = open_tab("/")
  tab.store(:local, "family", json.encode(own))
  tab.store(:local, "prefers-own", "true")
  tab
}

pub fn select(tab: BrowserTab, name: Str) { tab.press_in("Pick {name}", "enter") }

// Adds a relative of whoever is selected. `ticks` are the checkboxes to change.
pub fn add(tab: BrowserTab, kind: Str, name: Str, pronoun: Str, ticks: [Str] = []) {
  tab.click("Add a {kind}")
  tab.click(css("dialog button", text: pronoun))
  for label in ticks { tab.click(label) }
  tab.type("Their name", name)
  tab.press("enter")
}

pub fn open_file(tab: BrowserTab, text: Str) {
  tab.add_file("family.json", "application/json", text.bytes)
  tab.type(css("input[type=file]"), "family.json")
}

// Lets the page finish what a step set going, such as a search, a scroll or a list that's opening,
// so that it can be read or measured. A press needs no such wait.
pub fn settle() { wait(1s) }
