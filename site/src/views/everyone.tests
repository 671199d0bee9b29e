import test_tabs { BrowserTab, css, open_tab }
import ../helpers { heading, open_file }

with test_tabs

fn row(tab: BrowserTab, name: Str) -> List<Text> {
  tab.texts(css("tr:has([aria-label='Look up {name}']) td"))
}

test "everyone is listed with their term, its reverse and the shared ancestors" {
  tab = open_tab("/")
  tab.click("Who’s who")
  expect tab.texts(css("td .link"))[..5] == ["Nora", "Dev", "Ben", "Sam", "June"]
  expect tab.count(css("td .link")) == 31
  expect row(tab, "Theo") == ["Theo", "uncle", "niece", "Sam and June"]
  expect row(tab, "Kim") == ["Kim", "aunt by marriage", "niece by marriage", ""]
  expect row(tab, "Zoe")[1..]
    == ["first cousin; second cousin", "first cousin; second cousin", "Asha; Walt and Pearl"]
  expect row(tab, "Gail") == ["Gail", "no word for it", "", ""]
}

test "the list can be for anyone, and leads to a lookup" {
  tab = open_tab("/")
  tab.click("Who’s who")
  tab.type("Whose list", "Finn")
  expect row(tab, "Lucy") == ["Lucy", "half-sister", "half-brother", "Theo"]
  tab.click("Look up Omar")
  expect heading(tab) == "Omar is Finn’s stepbrother."
}

test "the printed list has every row, and none of the controls" {
  tab = open_tab("/")
  tab.click("Who’s who")
  controls = [css("[role=tablist]"), css("input[type=search]"), css("button", text: "Print")]
  expect controls.all(control => tab.is_visible(control))
  on_screen = tab.texts(css("tbody tr"))

  tab.set_printing(true)
  names = tab.texts(css("td .link"))
  expect names.size == 31 and names.first() == "Nora" and names.last() == "Omar"
  expect tab.texts(css("tbody tr")) == on_screen
  expect heading(tab) == "What everyone is to" and tab.is_visible("Whose list")
  expect not controls.any(control => tab.is_visible(control))

  // A row that's scrolled out of a box would be cut off on paper.
  last = tab.bounding_box(css("tr:has([aria-label='Look up Omar'])"))
  for box in tab.bounding_boxes(css("body :has(table)")) {
    expect last.y + last.height <= box.y + box.height + 1.0
  }
}

// Finn has married his stepsister, so Kim is two things to him, and neither is the closer.
const married_stepsiblings = `
  {"me": "Finn", "people": [
    {"name": "Finn", "parents": ["Theo"], "partners": ["Una"]},
    {"name": "Theo", "partners": ["Kim"]},
    {"name": "Kim"},
    {"name": "Una", "parents": ["Kim"]}
  ]}
  `

test "two relationships that are as close are listed in the same order in reverse" {
  tab = open_tab("/")
  tab.click("My family")
  open_file(tab, married_stepsiblings)
  tab.click("Who’s who")
  expect row(tab, "Kim")[1..3] == ["stepparent; parent-in-law", "stepchild; child-in-law"]
}
