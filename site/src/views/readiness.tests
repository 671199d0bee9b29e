import test_tabs { BrowserTab, css, open_tab }
import ../helpers { add, flos_family, heading, open_file, open_with, press_all, select }
import ../kinship/invented { id, lindqvists }
import ../kinship/roster
import ./drill_steps {
  answer, answer_rightly, called, flo_knowing_all, score, switch_roll_call_until,
}

with test_tabs

// Expects the drill to give this count in words and on its bar, and to say "ready" only if it's
// all.
fn expect_tally(tab: BrowserTab, known: Int, guests: Int) {
  tab.click("Drill")
  expect tab.texts(css(".tally")) == ["You know {known} of {guests} guests"]
  expect tab.attribute(css("progress"), "value") == "{known}"
    and tab.attribute(css("progress"), "max") == "{guests}"
  expect tab.screen().contains("ready") == (known == guests)
}

test "the roll call asks about each of Maya's guests once, and only then is she ready" {
  set_time_limit(120s)
  tab = open_tab("/")
  expect_tally(tab, 0, 27)
  expect tab.texts(css(".strangers")) == ["Coming, but with no term to Maya: Gail and Omar."]
  tab.click("Roll call")
  var asked = Set.of(["Maya", "Alma", "Otto", "Gail", "Omar"].map(id))
  for count in 1..=27 {
    guest = called(tab, me: "Maya")
    expect asked.add(id(guest)) and tab.count(css(".tree")) == 1
    answer_rightly(tab, lindqvists)
    expect_tally(tab, count, 27)
    if count == 10 { tab.reload() } else { tab.click("Next question") }
  }

  expect heading(tab).starts_with("What is ") and tab.count(css(".purpose")) == 0
}

test "being described makes Gail no guest" {
  tab = open_tab("/")
  tab.click("Look up")
  tab.type("Who", "Gail")
  expect tab.is_visible("Gail is the mother of Finn, Maya’s first cousin.")
  expect_tally(tab, 0, 27)
  expect not tab.screen().contains("mother of")
}

test "Flo's guests are her grandfather, her uncle, her mother and her cousin" {
  family = roster.read(flos_family)
  tab = open_with(family)
  tab.click("Roll call")
  var verdicts = List<Text>()
  for _ in 0..4 {
    answer_rightly(tab, family)
    verdicts.append(tab.texts(css(".answer")))
    tab.click("Next question")
  }

  expect verdicts.sorted() == [
    "Bob is Flo’s grandfather.",
    "Cy is Flo’s uncle.",
    "Di is Flo’s mother.",
    "Ed is Flo’s first cousin.",
  ]
}

// Flo's drill, with a roll call that starts with Ed.
fn calling_ed() -> BrowserTab {
  tab = open_with(roster.read(flos_family))
  switch_roll_call_until(tab, "What is Ed to Flo?")
  expect called(tab) == "Ed"
  tab
}

// Goes on to the next roll call question, past a review if one comes, and answers it rightly.
fn answer_next(tab: BrowserTab) -> Text {
  tab.click("Next question")
  if tab.texts(css(".purpose")) != ["Roll call"] {
    press_all(tab, ["cousin", "Check", "Next question"])
  }

  guest = called(tab)
  answer_rightly(tab, roster.read(flos_family))
  guest
}

test "a guest who was missed waits for the others, and needs two right answers in the roll call" {
  tab = calling_ed()
  expect tab.count(css(".tree")) == 0 and not tab.is_visible("Hide the tree")
  answer(tab, ["cousin", "second"])
  press_all(tab, ["Cy", "Ann", "Di", "Bob", "cousin", "Check", "Practice this shape"])
  answer(tab, ["cousin"])
  expect heading(tab) == "That’s right!"
  expect_tally(tab, 0, 4)

  expect List.filled_by(3, _ => answer_next(tab)).sorted() == ["Bob", "Cy", "Di"]
  for known in [3, 4] {
    expect answer_next(tab) == "Ed"
    expect_tally(tab, known, 4)
  }
}

test "a wrong answer outside the roll call counts at once, either way round" {
  set_time_limit(120s)
  tab = flo_knowing_all()
  switch_roll_call_until(tab, "What is Flo to Cy?")
  expect_tally(tab, 4, 4)
  answer(tab, ["daughter"])
  tab.reload()
  expect_tally(tab, 3, 4)
  expect score(tab)[0] == "4 of 4"
  tab.click("Roll call")
  expect called(tab) == "Cy"
}

fn edit_person(tab: BrowserTab, name: Str) {
  tab.click("My family")
  select(tab, name)
}

test "a standing holds only while the relationship does" {
  tab = flo_knowing_all()
  edit_person(tab, "Di")
  tab.click("Unlink Bob")
  expect_tally(tab, 1, 4)
  expect called(tab) != "Di"
  tab.click("My family")
  tab.click("Undo")
  expect_tally(tab, 4, 4)

  edit_person(tab, "Cy")
  tab.type("Name", "Cyrus")
  tab.press("enter")
  select(tab, "Di")
  tab.click("Adoptive link with Bob")
  expect_tally(tab, 4, 4)
}

test "a new guest has to be known too" {
  tab = flo_knowing_all()
  edit_person(tab, "Cy")
  add(tab, "partner", "Gia", "she")
  expect_tally(tab, 4, 5)
  expect called(tab) == "Gia" and tab.count(css(".strangers")) == 0
  answer(tab, ["aunt"])
  expect_tally(tab, 5, 5)
}

test "each “me” in each family has their own standings, which outlast not coming" {
  tab = flo_knowing_all()
  for (me, known, guests) in [("Ed", 0, 5), ("Flo", 4, 4)] {
    edit_person(tab, me)
    tab.click("This is me")
    expect_tally(tab, known, guests)
  }

  for guests in [3, 4] {
    tab.click("Who’s who")
    tab.click("Cy is coming")
    expect_tally(tab, guests, guests)
  }

  tab.click("Invented")
  expect_tally(tab, 0, 27)
}

test "a file carries no standings, and opening one clears them after a warning" {
  tab = flo_knowing_all()
  tab.click("My family")
  tab.click("Save")
  open_file(tab, tab.downloads()[0].text())
  expect tab.has_text(css("dialog"), "its roll call standings will be cleared")
  tab.click("Replace it")
  expect_tally(tab, 0, 4)
  tab.click("My family")
  tab.click("Undo")
  expect_tally(tab, 0, 4)
}

test "starting again asks first, and leaves the score, the practice list and the order" {
  tab = calling_ed()
  press_all(tab, ["I’m not sure", "Cy", "Ann", "Di", "Bob", "Show me"])
  others = List.filled_by(3, _ => answer_next(tab))
  scored = score(tab)
  press_all(tab, ["Start the roll call again", "Cancel"])
  expect_tally(tab, 3, 4)
  press_all(tab, ["Start the roll call again", "Clear my standings"])
  expect_tally(tab, 0, 4)
  expect score(tab) == scored and tab.texts(css(".spot")) == ["Pairs like Ed and Flo"]
  expect called(tab) == "Ed"
  answer(tab, ["cousin"])
  expect_tally(tab, 1, 4)
  expect answer_next(tab) == others[0]
}

test "with no guests or no “me”, the drill says what's missing, and not that I'm ready" {
  tab = flo_knowing_all()
  tab.click("Who’s who")
  for name in ["Bob", "Cy", "Di", "Ed"] { tab.click("{name} is coming") }
  tab.click("Drill")
  expect heading(tab) == "No two people who are coming are related"
  expect tab.texts(css(".tally")) == ["You have no guests yet."]
    and not tab.screen().contains("ready")
  expect tab.texts(css(".strangers")) == ["Coming, but with no term to Flo: Gia."]

  tab.click("My family")
  tab.click("Remove Flo")
  tab.click("Drill")
  expect tab.texts(css(".tally")) == ["Nobody is marked as you, so you have no guests yet."]
  expect not tab.screen().contains("ready")
}

test "two tabs add to the same roll call" {
  family = roster.read(flos_family)
  one = open_with(family)
  one.click("Roll call")
  first = called(one)
  answer_rightly(one, family)
  other = open_tab("/")
  expect called(other) != first
  answer_rightly(other, family)
  for tab in [one, other] { expect_tally(tab, 2, 4) }
}
