import test_tabs { BrowserTab, css, open_tab }
import ../helpers { add, heading, open_file, press_all, start_family }
import ./drill_steps { score }

with test_tabs

const siblings = `
  {"me": "Bo", "people": [
    {"name": "Al", "gender": "male", "adoptive_parents": ["Cy"]},
    {"name": "Bo", "parents": ["Cy"]},
    {"name": "Cy"}
  ]}
  `

fn captions(tab: BrowserTab) -> List<Text> { tab.texts(css(".tree .caption")) }

test "a saved family opens in another browser" {
  tab = start_family()
  add(tab, "parent", "Mom", "she", ticks: ["By adoption"])
  tab.click("Save")
  cousin = open_tab("/", browser: "cousin")
  cousin.click("My family")
  open_file(cousin, tab.downloads()[0].text())
  expect captions(cousin) == ["mother"] and cousin.is_checked("Adoptive link with Mom")
}

test "a family with nobody marked as you opens that way" {
  tab = start_family()
  add(tab, "parent", "Mom", "she")
  press_all(tab, ["Remove Ada", "Save"])
  expect tab.is_visible("This is me")
  cousin = open_tab("/", browser: "cousin")
  cousin.click("My family")
  open_file(cousin, tab.downloads()[0].text())
  expect cousin.is_visible("This is me") and not cousin.is_visible("This is you")
}

test "opening a file asks first, clears the score, and can be undone" {
  tab = start_family()
  add(tab, "partner", "Dee", "she")
  tab.click("Drill")
  press_all(tab, ["partner", "Check"])
  tab.click("My family")
  open_file(tab, siblings)
  tab.click("Cancel")
  expect captions(tab) == ["partner"]
  open_file(tab, siblings)
  tab.click("Replace it")
  expect captions(tab) == ["brother", "parent"]
  tab.click("Undo")
  expect captions(tab) == ["partner"]
  tab.click("Drill")
  expect score(tab)[0] == "0 of 0"
}

test "a link that was missed in a file's family isn't held against the one that Undo brings back" {
  tab = start_family()
  add(tab, "partner", "Dee", "she")
  open_file(tab, `{"people": [{"name": "Al", "partners": ["Bo"]}, {"name": "Bo"}]}`)
  tab.click("Replace it")
  tab.click("Drill")
  press_all(tab, ["I’m not sure", "I don’t remember", "partner", "Check"])
  expect tab.texts(css(".spot")) == ["Al’s partner"]
  tab.click("My family")
  tab.click("Undo")
  tab.click("Drill")
  expect tab.texts(css(".spot")) == []
}

test "a bad file changes nothing, and starting over goes back to the invented family" {
  tab = start_family()
  open_file(tab, "not a family")
  expect tab.is_visible("That file wasn’t opened. It isn’t a family that this page saved.")
  expect tab.value("Name") == "Ada"
  press_all(tab, ["Start over", "Clear my family"])
  expect heading(tab) == "Start with yourself"
  tab.click("Drill")
  expect heading(tab) == "What is Rosa to Ben?"
}
