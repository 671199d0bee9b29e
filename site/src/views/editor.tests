import json
import random
import test_tabs { BrowserTab, css, open_tab, role }
import ../helpers {
  add, flos_family, flos_family_with_abe, heading, open_file, open_with, press_all, select, settle,
  start_family,
}
import ../kinship/family { Family }
import ../kinship/roster
import ./drill_steps { score }

with test_tabs

fn links(tab: BrowserTab) -> List<Text> { tab.texts(css(".relative")) }

fn tags(tab: BrowserTab) -> List<Text> { tab.texts(css(".tree .name")) }

test "a family is entered a relative at a time, and the terms follow" {
  tab = start_family()
  expect tab.is_disabled("Add a sibling")
  add(tab, "parent", "Mom", "she")
  add(tab, "parent", "Dad", "he")
  select(tab, "Mom")
  expect links(tab) == ["Dad partner", "Ada daughter"]
  add(tab, "parent", "Gran", "she")
  add(tab, "sibling", "Lou", "he", ticks: ["By adoption"])
  expect tab.texts(css(".tree .caption")) == ["mother", "father", "grandmother", "uncle"]
  expect tab.count(css(".tree .adoptive")) == 1

  tab.reload()
  tab.click("Look up")
  expect heading(tab) == "Lou is Ada’s uncle."
  tab.click("Invented")
  expect heading(tab) == "Eli is Maya’s third cousin."
}

test "a sibling has both parents, even if they aren't a couple" {
  tab = open_with(roster.read(flos_family))
  tab.click("My family")
  select(tab, "Ed")
  add(tab, "sibling", "Abe", "he")
  select(tab, "Abe")
  expect links(tab) == ["Cy father", "Gia mother"]
}

test "unticking a parent makes a half sibling" {
  tab = start_family()
  add(tab, "parent", "Mom", "she")
  add(tab, "parent", "Dad", "he")
  add(tab, "sibling", "Kit", "he", ticks: ["Dad’s child"])
  select(tab, "Kit")
  expect links(tab) == ["Mom mother"]
  expect tab.texts(css(`[aria-label="Pick Kit"] .caption`)) == ["half-brother"]
  add(tab, "parent", "Max", "he")
  expect tab.texts(css(`[aria-label="Pick Kit"] .caption`)) == ["half-brother"]
}

test "mistakes are explained, and add nothing" {
  tab = start_family()
  add(tab, "parent", "Mom", "she")
  press_all(tab, ["Add a child", "Add"])
  expect tab.texts(role(:alert)) == ["Type a name first."]
  tab.type("Their name", "mom")
  tab.press("enter")
  expect tab.texts(role(:alert)) == ["That would make someone their own ancestor."]
  press_all(tab, ["Cancel", "Add a sibling"])
  expect tab.value("Their name") == ""
  tab.click("Mom’s child")
  tab.type("Their name", "Kit")
  tab.click("Add")
  expect tab.texts(role(:alert)) == ["Siblings share a parent, so tick at least one."]
  tab.click("Cancel")
  tab.type("Name", "Mom")
  tab.press("enter")
  expect tab.is_visible("There’s already a Mom. Add a last name or a nickname to tell them apart.")
  expect tab.value("Name") == "Ada"
  expect tags(tab) == ["Ada", "Mom"]
}

test "the form refuses a name of over 40 characters, and a fifth parent" {
  tab = open_with(flos_family_with_abe())
  tab.click("My family")
  add(tab, "parent", "a".repeat(41), "they")
  expect tab.texts(role(:alert)) == ["A name can have up to 40 characters."]
  tab.click("Cancel")
  for name in ["Hal", "Ivy", "Jo", "Kit"] { add(tab, "parent", name, "they") }
  expect tab.texts(role(:alert)) == ["Someone can have up to 4 parents."]
  tab.click("Cancel")
  expect links(tab) == ["Di mother", "Hal parent", "Ivy parent", "Jo parent"]
  expect tags(tab) == ["Ann", "Bob", "Cy", "Di", "Flo", "Gia", "Ed", "Abe", "Hal", "Ivy", "Jo"]
}

const ed_is_taken = "Ed is in the family already, and will be linked. For a different Ed, add a last name or a nickname."

// Expects the whole warning to be in the window and in the dialog, with no suggestions over it.
fn expect_warning(tab: BrowserTab, width: Int, height: Int) {
  settle()
  expect tab.texts(css("dialog .alert")) == [ed_is_taken]
  (warning, frame) = (tab.bounding_box(css("dialog .alert")), tab.bounding_box(css("dialog")))
  expect max(frame.x, 0.0) <= warning.x and warning.x + warning.width <= F64(width)
  expect max(frame.y, 0.0) <= warning.y
  expect warning.y + warning.height <= min(frame.y + frame.height, F64(height))
  expect not tab.bounding_box(css(".floating-panel")).overlaps(warning)
}

test "the suggestions leave the warning that Ed will be linked in view, and can still be picked" {
  set_time_limit(120s)
  (width, height) = each((1280, 800), (390, 800))
  var own = roster.read(flos_family.replace("Gia", "Edna"))
  _ = own.add_person("Edith", :female)
  tab = open_with(own)
  tab.resize(width, height)
  tab.click("My family")
  tab.click("Add a sibling")
  for name in ["Edith", "Edna"] {
    tab.type("Their name", "Ed")
    expect_warning(tab, width, height)
    suggestions = tab.bounding_box(css(".floating-panel"))
    expect not tab.bounding_box("Di’s child").overlaps(suggestions)
    tab.click(role(:option, name))
    expect tab.value("Their name") == name and tab.is_visible(role(:button, "Link"))
  }

  // Enter picks a suggestion only after an arrow, and Escape closes just the list.
  tab.type("Their name", "Edi")
  tab.press("down")
  tab.press("enter")
  expect tab.value("Their name") == "Edith" and tab.count(role(:option)) == 0
  tab.type("Their name", "Ed")
  expect tab.count(role(:option)) == 3
  tab.press("escape")
  expect tab.count(role(:option)) == 0 and tab.is_visible(ed_is_taken)

  tab.type("Their name", "Ed Jr")
  tab.press("enter")
  select(tab, "Ed Jr")
  expect links(tab) == ["Di mother"]
  select(tab, "Ed")
  expect links(tab) == ["Cy father", "Edna mother"]
}

test "the warning can be read with any number of suggestions, in any window, for any relative" {
  set_time_limit(120s)
  var own = roster.read(flos_family)
  for n in 0..each(0, 1, 5, 40) { _ = own.add_person("Ed {n}", :neutral) }
  tab = open_with(own)
  tab.click("My family")
  for (width, height, kind) in [
    (1280, 800, "sibling"),
    (390, 800, "parent"),
    (320, 480, "child"),
    (740, 360, "partner"),
  ] {
    tab.resize(width, height)
    tab.click("Add a {kind}")

    // The suggestions are open already when the warning comes.
    tab.type("Their name", "E")
    tab.press("d")
    expect_warning(tab, width, height)
    tab.press("escape")
    tab.click("Cancel")
  }
}

test "leaving a bad name for a button still presses the button" {
  tab = start_family()
  add(tab, "parent", "Mom", "she")
  tab.type("Name", "")
  tab.click("Unlink Mom")
  expect links(tab) == [] and tab.value("Name") == "Ada"
}

test "unlinking one parent, partner or child leaves the others" {
  tab = start_family()
  for (kind, name) in [("parent", "Mom"), ("parent", "Dad"), ("partner", "Bo"), ("partner", "Cy")] {
    add(tab, kind, name, "they")
  }

  add(tab, "child", "Di", "they")
  add(tab, "child", "Ed", "they")
  press_all(tab, ["Unlink Mom", "Unlink Cy", "Unlink Di"])
  expect links(tab) == ["Dad parent", "Bo partner", "Ed child"]
  select(tab, "Mom")
  expect links(tab) == ["Dad partner"]
}

test "the terms are for whoever says that it's them" {
  tab = start_family()
  add(tab, "parent", "Mom", "she")
  select(tab, "Mom")
  tab.click("This is me")
  expect tab.texts(css(".tree .caption")) == ["daughter"] and tab.is_visible("This is you")
}

test "a pronoun changes the word, and marking an adoption doesn't" {
  tab = start_family()
  add(tab, "parent", "Sam", "she")
  select(tab, "Sam")
  tab.click("he")
  expect tab.texts(css(".tree .caption")) == ["father"] and tab.count(css(".tree .adoptive")) == 0
  tab.click("Adoptive link with Ada")
  expect tab.texts(css(".tree .caption")) == ["father"] and tab.count(css(".tree .adoptive")) == 1
}

test "every edit can be undone" {
  tab = start_family()
  add(tab, "parent", "Mom", "she")
  tab.type("Name", "Adaline")
  tab.click("Unlink Mom")
  tab.click("Remove Adaline")
  expect tags(tab) == ["Mom"]
  press_all(tab, ["Undo", "Undo"])
  expect tags(tab) == ["Adaline", "Mom"] and links(tab) == ["Mom mother"]
  press_all(tab, ["Undo", "Undo", "Undo"])
  expect heading(tab) == "Start with yourself" and tab.is_disabled("Undo")
  tab.click("Redo")
  expect tags(tab) == ["Ada"]
}

test "the drill follows the family, and keeps a score for each" {
  tab = start_family()
  tab.click("Drill")
  expect heading(tab) == "There’s nobody to ask about yet"
  tab.click("Add relatives")
  add(tab, "partner", "Bo", "he")
  tab.click("Drill")
  press_all(tab, ["I’m not sure", "I don’t remember", "partner", "Check"])
  expect tab.texts(css(".spot")) == ["Ada’s partner"]
  tab.click("Invented")
  expect heading(tab) == "What is Rosa to Ben?" and score(tab)[0] == "0 of 0"

  tab.click("My family")
  tab.click("Unlink Bo")
  tab.click("Drill")
  expect score(tab)[0] == "0 of 1" and tab.count(css(".spot")) == 0
}

test "a link that has been taken out of the family doesn't come back for review" {
  tab = start_family()
  add(tab, "partner", "Bo", "he")
  tab.click("Drill")
  press_all(tab, ["I’m not sure", "I don’t remember", "partner", "Check"])
  tab.click("My family")
  tab.click("Unlink Bo")
  add(tab, "partner", "Cy", "he")
  tab.click("Drill")
  for _ in 0..3 {
    expect tab.count(css(".purpose")) == 0 and not heading(tab).contains("Bo")
    press_all(tab, ["partner", "Check", "Next question"])
  }
}

test "a link that was missed and then undone isn't held against whoever is added next" {
  tab = start_family()
  add(tab, "partner", "Bo", "he")
  tab.click("Drill")
  press_all(tab, ["I’m not sure", "I don’t remember", "partner", "Check"])
  expect tab.texts(css(".spot")) == ["Ada’s partner"]
  tab.click("My family")
  tab.click("Undo")
  add(tab, "partner", "Cy", "he")
  tab.click("Drill")
  expect tab.texts(css(".spot")) == []
}

type Deed = add | remove | undo | redo | open | start_over | reload

// Whoever this brings into the family is called `name`.
fn perform(tab: BrowserTab, deed: Deed, name: Str) {
  has_family = tab.is_visible("Start over")
  match deed {
    :add if has_family => add(tab, "child", name, "they")
    :add => {
      tab.type("Your name", name)
      tab.click("Start my family")
    }
    :remove => if has_family { tab.click("Remove {tab.value("Name")}") }
    :undo => if not tab.is_disabled("Undo") { tab.click("Undo") }
    :redo => if not tab.is_disabled("Redo") { tab.click("Redo") }
    :open => {
      open_file(tab, `{"people": [{"name": "NAME"}]}`.replace("NAME", name))
      if has_family { tab.click("Replace it") }
    }
    :start_over => if has_family { press_all(tab, ["Start over", "Clear my family"]) }
    :reload => {
      tab.reload()
      tab.click("My family")
    }
  }
}

// The practice list is saved apart from the family, and knows its people only by their ids.
test "an id that has been one person's is never another's" {
  set_time_limit(120s)
  var rng = random.new(each(0..4)), names = Map<Id, Text>()
  tab = start_family()
  names[1] = "Ada"
  for at in 0..40 {
    perform(tab, Deed.all[rng.below(Deed.all.size)], "Person {at}")
    for person in json.decode<Family>(tab.stored(:local, "family") else "").people {
      expect names.get_or_insert(person.id, person.name) == person.name
    }
  }
}

test "another tab can remove the people that this one is asking about, or adding to" {
  tab = start_family()
  add(tab, "parent", "Mom", "she")
  tab.click("Add a sibling")
  (drilling, other) = (open_tab("/"), open_tab("/"))
  drilling.click("I’m not sure")
  other.click("My family")
  other.click("Remove Ada")
  expect heading(drilling) == "There’s nobody to ask about yet"
  expect tab.count(role(:dialog)) == 0 and tags(tab) == ["Mom"] and tab.is_disabled("Undo")
}
