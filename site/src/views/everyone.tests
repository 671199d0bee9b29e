import test_tabs { BrowserTab, css, open_tab }
import ../helpers {
  add, flos_family, flos_family_with_abe, heading, open_file, open_with, press_all, select, settle,
}
import ../kinship/roster { Entry, Roster }
import ../kinship/samples
import ./drill_steps { flo_knowing_all, switch_roll_call_until }

with test_tabs

fn row(tab: BrowserTab, name: Str) -> List<Text> {
  tab.texts(css("tr:has([aria-label='Look up {name}']) td"))
}

const gails_row: List<Text> = [
  "Gail",
  "mother of Finn, Maya’s first cousin",
  "first cousin of Finn, Gail’s son",
  "",
  "coming",
  "",
]

test "everyone is listed with their term, its reverse and the shared ancestors" {
  tab = open_tab("/")
  tab.click("Who’s who")
  expect tab.texts(css("td .link"))[..5] == ["Nora", "Dev", "Ben", "Sam", "June"]
  expect tab.count(css("td .link")) == 31
  expect row(tab, "Theo") == ["Theo", "uncle", "niece", "Sam and June", "coming", "not asked"]
  expect row(tab, "Kim")
    == ["Kim", "aunt by marriage", "niece by marriage", "", "coming", "not asked"]
  expect row(tab, "Zoe")[1..] == [
    "first cousin; second cousin",
    "first cousin; second cousin",
    "Asha; Walt and Pearl",
    "coming",
    "not asked",
  ]
  expect row(tab, "Gail") == gails_row
}

test "the list can be for anyone, and leads to a lookup" {
  tab = open_tab("/")
  tab.click("Who’s who")
  tab.type("Whose list", "Finn")
  expect row(tab, "Lucy") == ["Lucy", "half-sister", "half-brother", "Theo", "coming"]
  tab.click("Look up Omar")
  expect heading(tab) == "Omar is Finn’s stepbrother."
}

test "a lookup and the list outlast saying who's coming, but not another edit" {
  tab = open_with(flos_family_with_abe())
  tab.click("Who’s who")
  tab.type("Whose list", "Ed")
  tab.click("Look up Di")
  expect heading(tab) == "Di is Ed’s aunt."
  tab.click("Who’s who")
  tab.click("Gia is coming")
  expect row(tab, "Gia") == ["Gia", "mother", "son", "", "not coming"]
  tab.click("Look up")
  expect heading(tab) == "Di is Ed’s aunt."

  tab.click("My family")
  select(tab, "Gia")
  tab.click("they")
  tab.click("Look up")
  expect heading(tab) == "Ed is Flo’s first cousin."
  tab.click("Who’s who")
  expect row(tab, "Di")[1] == "mother" and not tab.is_visible("Look up Flo")
}

test "the printed list has every row, and none of the controls" {
  tab = open_tab("/")
  tab.click("Who’s who")
  controls = [css("[role=tablist]"), css("input[type=search]"), css("button", text: "Print")]
  expect controls.all(control => tab.is_visible(control))
  on_screen = tab.texts(css("tbody tr"))

  tab.set_printing(true)
  names = tab.texts(css("td .link"))
  expect names.size == 31 and names.first() == "Nora" and names.last() == "Omar"
  expect tab.texts(css("tbody tr")) == on_screen
  expect heading(tab) == "What everyone is to" and tab.is_visible("Whose list")
  expect not controls.any(control => tab.is_visible(control))

  // A row that's scrolled out of a box would be cut off on paper.
  last = tab.bounding_box(css("tr:has([aria-label='Look up Omar'])"))
  for box in tab.bounding_boxes(css("body :has(table)")) {
    expect last.y + last.height <= box.y + box.height + 1.0
  }
}

test "every column fits a sheet, and no name is broken to make room" {
  tab = open_tab("/")
  tab.click("Who’s who")
  tab.resize(700, 1000)
  tab.set_printing(true)
  expect tab.bounding_boxes(css("td .link")).all(name => name.height < 30.0)
  expect tab.bounding_boxes(css("td")).all(cell => cell.x + cell.width <= 700.0)
}

// Finn has married his stepsister, so Kim is two things to him, and neither is the closer.
const married_stepsiblings = `
  {"me": "Finn", "people": [
    {"name": "Finn", "parents": ["Theo"], "partners": ["Una"]},
    {"name": "Theo", "partners": ["Kim"]},
    {"name": "Kim"},
    {"name": "Una", "parents": ["Kim"]}
  ]}
  `

test "two relationships that are as close are listed in the same order in reverse" {
  tab = open_tab("/")
  tab.click("My family")
  open_file(tab, married_stepsiblings)
  tab.click("Who’s who")
  expect row(tab, "Kim")[1..3] == ["stepparent; parent-in-law", "stepchild; child-in-law"]
}

fn listed(tab: BrowserTab) -> List<Text> { tab.texts(css("td .link")) }

fn not_coming(tab: BrowserTab) -> List<Text> {
  listed(tab).filter(name => row(tab, name)[4] == "not coming")
}

test "in the invented family, Alma and Otto aren't coming, and that's fixed" {
  tab = open_tab("/")
  tab.click("Who’s who")
  expect not_coming(tab) == ["Alma", "Otto"] and tab.count(css("td input")) == 0
}

test "one press says who's coming, Undo takes it back, and the file carries it" {
  tab = open_with(roster.read(flos_family))
  tab.click("Who’s who")
  expect not_coming(tab) == ["Ann"]
  tab.click("Cy is coming")
  expect not_coming(tab) == ["Ann", "Cy"] and row(tab, "Ed")[1] == "first cousin"
  tab.click("Ann is coming")
  expect not_coming(tab) == ["Cy"]
  tab.click("My family")
  tab.click("Undo")
  tab.click("Save")

  cousin = open_tab("/", browser: "cousin")
  cousin.click("My family")
  open_file(cousin, tab.downloads()[0].text())
  cousin.click("Who’s who")
  expect not_coming(cousin) == ["Ann", "Cy"]
}

test "“me” is always coming, on anyone's list" {
  tab = open_with(roster.read(flos_family))
  tab.click("Who’s who")
  tab.type("Whose list", "Ed")
  expect row(tab, "Flo")[4] == "coming"
  expect tab.is_visible("Di is coming") and not tab.is_visible("Flo is coming")
}

// Ma and her 81 children, of whom Kid 0 is "me".
fn open_large_family() -> BrowserTab {
  children = List.filled_by(81, n => Entry { name: "Kid {n}", parents: ["Ma"] })
  open_with(Roster { people: children + [Entry { name: "Ma" }], me: "Kid 0" }.family())
}

test "saying who's coming keeps the list, its search, the focus and the place on the screen" {
  tab = open_large_family()
  tab.resize(each(390, 1280), 800)
  tab.click("Who’s who")
  (whose, term) = each(("Ma", "child"), ("Kid 0", "sibling"))
  tab.type("Whose list", whose)
  tab.type(css("input[type=search]"), "Kid 1")
  settle()
  box = "Kid 19 is coming"
  tab.focus(box)
  settle()
  before = tab.bounding_box(box)
  tab.click(box)
  settle()
  expect not tab.is_checked(box) and tab.is_focused(box) and tab.bounding_box(box) == before
  expect row(tab, "Kid 19")[1] == term and tab.value(css("input[type=search]")) == "Kid 1"
}

test "my list has each guest's standing, and can be narrowed and printed" {
  set_time_limit(120s)
  tab = flo_knowing_all()
  switch_roll_call_until(tab, "What is Flo to Cy?")
  press_all(tab, ["daughter", "Check"])
  tab.reload()
  tab.click("Who’s who")
  expect listed(tab).map(name => "{name}: {row(tab, name)[5]}")
    == ["Di: known", "Ann: ", "Bob: known", "Cy: learning", "Ed: known", "Gia: "]
  tab.click("Those coming")
  expect listed(tab).sorted() == ["Bob", "Cy", "Di", "Ed", "Gia"]
  tab.click("Guests not yet known")
  expect listed(tab) == ["Cy"] and tab.is_visible("Cy is coming")

  tab.set_printing(true)
  expect listed(tab) == ["Cy"]
    and row(tab, "Cy") == ["Cy", "uncle", "niece", "Ann and Bob", "coming", "learning"]
  expect tab.texts(css(".on-paper")) == ["Guests not yet known"]
  expect not tab.is_visible("Those coming") and not tab.is_visible("Cy is coming")
}

test "someone else's list has no standings, and isn't narrowed by mine" {
  tab = flo_knowing_all()
  tab.click("Who’s who")
  tab.click("Guests not yet known")
  expect listed(tab) == [] and tab.is_visible("There’s no guest left to learn.")
  tab.type("Whose list", "Ed")
  expect listed(tab).size == 6 and not tab.screen().contains("known")
  tab.click("Those coming")
  expect listed(tab).sorted() == ["Bob", "Cy", "Di", "Flo", "Gia"]
}

test "a row that leaves a narrowed list makes way for the next, and the rest all print" {
  tab = open_large_family()
  tab.resize(each(390, 1280), 800)
  tab.click("Who’s who")
  tab.click("Guests not yet known")
  tab.scroll_by(css("html"), 0.0, 2000.0)
  settle()
  name = listed(tab).first_where(each => tab.bounding_box("{each} is coming").y > 300.0)
    else panic("some are in view")
  next = listed(tab)[(listed(tab).find(name) else 0) + 1]
  before = tab.bounding_box("{name} is coming")
  tab.click("{name} is coming")
  settle()
  expect (tab.bounding_box("{next} is coming").y - before.y).abs() < 2.0
  expect tab.is_focused("{next} is coming")
  expect not tab.overflows_horizontally(css("html"))
  tab.set_printing(true)
  expect listed(tab).size == 80 and not listed(tab).has(name)
}

test "a description is printed, has no standing, and leaves the rows in their order" {
  tab = open_tab("/")
  tab.click("Who’s who")
  tab.click("Guests not yet known")
  expect listed(tab).size == 27 and not listed(tab).has("Gail")
  tab.click("Those coming")
  tab.set_printing(true)
  expect row(tab, "Gail") == gails_row and listed(tab)[27..] == ["Gail", "Omar"]
  expect row(tab, "Finn")
    == ["Finn", "first cousin", "first cousin", "Sam and June", "coming", "not asked"]
}

test "the search finds a description, with either kind of apostrophe" {
  tab = open_tab("/")
  tab.click("Who’s who")
  (search, found) = each(
    ("Finn", "Finn and Gail"),
    ("mother of Finn, Maya’s first cousin", "Gail"),
    ("mother of Finn, Maya's first cousin", "Gail"),
  )
  tab.type(css("input[type=search]"), search)
  settle()
  expect listed(tab).join(" and ") == found
}

test "anyone's list has descriptions, wherever there's a go-between" {
  tab = open_tab("/")
  tab.click("Who’s who")
  tab.type("Whose list", "Kim")
  expect row(tab, "Asha")[1] == "mother-in-law of Nora, Kim’s sister-in-law"
  expect row(tab, "Dev")[1..3] == [
    "partner of Nora, Kim’s sister-in-law; brother-in-law of Theo, Kim’s partner",
    "partner of Theo, Dev’s brother-in-law; sister-in-law of Nora, Dev’s partner",
  ]
  tab.type("Whose list", "Gail")
  expect row(tab, "Asha") == ["Asha", "no word for it", "", "", "coming"]
}

// Reads Gia's row in Flo's list, and goes back to edit someone.
fn gia_then_edit(tab: BrowserTab, name: Str) -> Text {
  tab.click("Who’s who")
  said = row(tab, "Gia")[1]
  tab.click("My family")
  select(tab, name)
  said
}

test "a description follows its go-between's name, and not an adoption or who's coming" {
  tab = open_with(flos_family_with_abe())
  expect gia_then_edit(tab, "Abe") == "mother of Abe, Flo’s first cousin"
  tab.click("Adoptive link with Gia")
  tab.click("Who’s who")
  tab.click("Abe is coming")
  expect gia_then_edit(tab, "Abe") == "mother of Abe, Flo’s first cousin"
  tab.type("Name", "Zed")
  tab.press("enter")
  expect gia_then_edit(tab, "Zed") == "mother of Ed, Flo’s first cousin"
  tab.click("Who’s who")
  tab.type("Whose list", "Gia")
  expect row(tab, "Bob")[1] == "grandfather of Ed, Gia’s son"
}

test "a description gives way to a term, and goes with the last go-between" {
  tab = open_with(flos_family_with_abe())
  tab.click("My family")
  select(tab, "Cy")
  add(tab, "partner", "Gia", "she")
  expect gia_then_edit(tab, "Cy") == "aunt by marriage"
  tab.click("Undo")
  expect gia_then_edit(tab, "Abe") == "mother of Abe, Flo’s first cousin"
  tab.click("Remove Abe")
  expect gia_then_edit(tab, "Ed") == "mother of Ed, Flo’s first cousin"
  tab.click("Remove Ed")
  expect gia_then_edit(tab, "Gia") == "no word for it"
}

test "two descriptions show in full on a phone, a tablet and a sheet" {
  tab = open_tab("/")
  tab.click("Who’s who")
  tab.type("Whose list", "Kim")
  (width, is_printing) = each((360, false), (820, false), (700, true))
  tab.resize(width, 1000)
  tab.set_printing(is_printing)
  cells = "tr:has([aria-label='Look up Dev']) td"
  expect tab.texts(css(cells))[1..3].all(text => text.contains("; "))
  expect tab.bounding_boxes(css(cells)).all(cell => cell.x + cell.width <= F64(width))
  for column in 2..=3 {
    expect not tab.overflows_horizontally(css("{cells}:nth-child({column})"))
  }
}

test "a row far down a list of 300 has its descriptions, in a search and on paper" {
  set_time_limit(120s)
  tab = open_with(samples.clan())
  tab.click("Who’s who")
  wanted =
    "partner of Kin 73, Partner 74’s sibling-in-law; sibling-in-law of Kin 74, Partner 74’s partner"
  tab.type(css("input[type=search]"), "Kin 73")
  settle()
  expect row(tab, "Partner 73")[1] == wanted
  tab.type(css("input[type=search]"), "")
  settle()
  tab.set_printing(true)
  expect listed(tab).size == 300 and row(tab, "Partner 73")[1] == wanted
}
