import test_tabs { BrowserTab, css, open_tab, role, wait }
import ../drill/advice
import ../drill/progress { Pair, Progress, Spot }
import ../helpers { anns_family, flos_family, heading, open_file, open_with, press_all }
import ../kinship/family { Family }
import ../kinship/invented { lindqvists }
import ../kinship/roster
import ../kinship/samples
import ../kinship/terms { Term }
import ../kinship/trace
import ../kinship/finders { id_in }
import ./drill_steps { answer_rightly, asking, climb, ladder_tags, practicing, score, with_spot }

with test_tabs

const whole_climb: List<Str> = ["Carmen", "Hugo", "Alma", "Nora", "June", "Pearl", "Otto"]
const right_answer: List<Str> = ["cousin", "second", "once", "Check"]
const swapped_answer: List<Str> = ["cousin", "twice", "Check"]

test "a right answer is scored, and shown on the ladder" {
  tab = open_tab("/")
  expect heading(tab) == "What is Rosa to Ben?" and tab.is_disabled("Check")
  expect tab.count(css(".tree .lit")) == 0
  press_all(tab, right_answer[..3])
  expect tab.texts(css(".draft")) == ["Rosa is Ben’s second cousin once removed"]
  tab.click("Check")
  expect heading(tab) == "That’s right!" and score(tab) == ["1 of 1", "1", "0"]
  expect tab.texts(css(".ladder .note"))
    == ["siblings", "first cousins", "second cousins", "once removed"]
  expect tab.is_focused("Next question")
  tab.click("Next question")
  expect heading(tab).starts_with("What is ") and heading(tab) != "What is Rosa to Ben?"
  expect tab.is_disabled("Check")
}

test "someone who knows every link is told of the mix-up, and practices the shape elsewhere" {
  tab = open_tab("/")
  press_all(tab, swapped_answer + whole_climb)
  expect tab.texts(css(".ladder .step")) == ["1", "2", "3", "1", "2", "3", "4"]
  expect tab.count(css(".ladder .note")) == 0
  press_all(tab, right_answer)
  expect heading(tab) == "Degree and “removed” got mixed up"
  expect tab.texts(css(".finding.good")) == ["The links. You knew every one."]
  expect tab.has_text(css(".finding:not(.good)"), "You said “first cousin twice removed”.")
  expect tab.texts(css(".spot")) == ["Pairs like Rosa and Ben"]
  for button in ["Practice this shape", "Keep practicing", "Keep practicing"] {
    tab.click(button)
    expect not heading(tab).contains("Rosa") and not heading(tab).contains("Ben")
    expect not tab.screen().contains("once removed")
    press_all(tab, right_answer)
  }

  expect tab.is_visible("That makes three, so this shape is mended.")
  expect score(tab) == ["3 of 4", "3", "1"] and tab.count(css(".spot")) == 0
}

test "someone who forgot a parent practices that one link" {
  tab = open_tab("/")
  press_all(tab, swapped_answer + ["Carmen", "Walt"])
  expect tab.is_visible("Here’s one to learn. Hugo is Carmen’s father.")
  expect tab.count(css(".tree .lit")) == 2
  press_all(tab, whole_climb[2..] + right_answer)
  expect heading(tab) == "One link slipped your mind"
    and tab.texts(css(".spot")) == ["Carmen’s parent"]

  tab.click("Practice that link")
  expect heading(tab) == "Which of these is Carmen’s parent?" and tab.count(css(".tree")) == 0
  press_all(tab, ["Hugo", "Keep practicing"])
  expect heading(tab) == "Which of these is Hugo’s child?" and tab.count(css(".pips .won")) == 1
  expect tab.texts(css(".spot")) == ["Hugo’s child"]
  press_all(tab, ["I don’t remember"])
  expect tab.is_visible("Carmen is Hugo’s daughter.") and tab.count(css(".pips .won")) == 0
}

test "each weak spot's button practices that spot, and one comes back unasked" {
  tab = open_tab("/")
  press_all(
    tab,
    swapped_answer + ["Carmen", "I don’t remember"] + whole_climb[2..] + swapped_answer,
  )
  expect heading(tab) == "One link slipped, and so did the counting"
  expect tab.texts(css(".spot")) == ["Carmen’s parent", "Pairs like Rosa and Ben"]
  tab.click("Next question")
  expect heading(tab) == "Which of these is Carmen’s parent?"
  tab.click("Practice: Pairs like Rosa and Ben")
  expect tab.texts(css(".purpose")) == ["Practice: a shape that tripped you up"]
  press_all(tab, right_answer)
  expect tab.texts(css("li:has(.won) .spot")) == ["Pairs like Rosa and Ben"]
}

test "with the tree hidden, the ladder shows only what has been climbed" {
  tab = open_tab("/")
  expect tab.count(css(".tree")) == 1
  tab.click("Hide the tree")
  expect tab.count(css(".tree")) == 0
  press_all(tab, ["I’m not sure", "Carmen"])
  expect tab.texts(css(".ladder .name")) == ["Rosa", "Carmen", "?", "Ben"]
  expect not tab.is_visible("The tree")
  press_all(tab, whole_climb[1..] + ["Show me"])
  expect heading(tab) == "You know the links. Now for the counting" and tab.is_visible("The tree")
}

test "a double click doesn't answer the next link as well" {
  tab = open_tab("/")
  tab.click("I’m not sure")
  tab.double_click(role(:button, "I don’t remember"))
  expect heading(tab) == "Which of these is Carmen’s parent?"
}

test "a question outlasts a look at another screen, and the score outlasts a reload" {
  tab = open_tab("/")
  press_all(tab, swapped_answer + ["Carmen"])
  tab.click("Look up")
  tab.click("Drill")
  press_all(tab, whole_climb[1..] + swapped_answer)
  tab.reload()
  expect score(tab) == ["0 of 1", "0", "0"]
  tab.click("Practice: Pairs like Rosa and Ben")
  press_all(tab, right_answer)
  expect heading(tab) == "That’s right!"
}

test "new questions can all be about one person" {
  tab = open_tab("/")
  tab.click("Roll call")
  for _ in 0..6 {
    expect heading(tab).ends_with(" to Maya?")
    tab.click("I’m not sure")
    tab.reload()
  }
}

test "two tabs add to the same score" {
  (one, other) = (open_tab("/"), open_tab("/"))
  press_all(one, right_answer[..3])
  press_all(other, right_answer)
  one.click("Check")
  expect score(one) == ["2 of 2", "2", "0"] and score(other) == score(one)
}

test "in a large family, the drill draws just the part that bears on the question" {
  children = List.filled_by(45, n => `{"name": "Kid N", "parents": ["Ma"]}`.replace("N", "{n}"))
  tab = open_tab("/")
  tab.click("My family")
  open_file(tab, `{"people": [KIDS, {"name": "Ma"}]}`.replace("KIDS", children.join(",")))
  expect tab.count(css(".tree .tag")) == 46
  tab.click("Drill")
  expect 2 <= tab.count(css(".tree .tag")) <= 3 and tab.texts(css(".tree .name")).has("Ma")
  expect tab.count(css(`.tree [data-part="subject"], .tree [data-part="other"]`)) == 2
}

// Cy's grandmother has adopted her, so Cy is related to each of the others in two ways.
const raised_by_gran = `
  {"me": "Cy", "people": [
    {"name": "Gran", "gender": "female"},
    {"name": "Bea", "gender": "female", "parents": ["Gran"]},
    {"name": "Cy", "gender": "female", "parents": ["Bea"], "adoptive_parents": ["Gran"]}
  ]}
  `

test "the less obvious of two relationships is accepted, and the other is mentioned" {
  tab = open_tab("/")
  tab.click("Roll call")
  tab.click("My family")
  open_file(tab, raised_by_gran)
  tab.click("Drill")
  (buttons, also): (List<Str>, Str) = match heading(tab) {
    "What is Gran to Cy?" => (["mother", "grandmother"], "mother")
    else => (["sister", "half"], "mother")
  }

  press_all(tab, buttons + ["Check"])
  expect heading(tab) == "That’s right!"
  expect tab.texts(css(".also"))
    == ["They’re related in more than one way, so “{also}” would be right too."]
}

test "a link's place on the practice list never names the person who's being asked for" {
  family = roster.read(
    `{"people": [{"name": "Al", "partners": ["Bo"]}, {"name": "Bo"}, {"name": "Cy", "parents": ["Al"]}]}`
  )
  focus = progress.on_link(trace.hops_from(family.tree, 1)[each(0, 1)])
  tab = with_spot(focus, own: family, streak: each(0..3))
  tab.click(css(".scoreboard li button"))
  if tab.is_visible("I’m not sure") { tab.click("I’m not sure") }

  // A label names one end of a link, so while that link is asked for, it has to be the question's.
  :link(link) = focus else panic("it's a link")
  var times_asked = 0
  while tab.is_visible("I don’t remember") {
    for hop in [link, link.reversed()] {
      if heading(tab) != "Which of these is {advice.sought(family, hop)}?" { continue }
      expect not tab.has_text(css(".spot"), family.name(hop.to))
      times_asked += 1
    }

    tab.click("I don’t remember")
  }

  expect times_asked == 1
}

test "naming another of a pair's relationships is right, but doesn't mend the one in practice" {
  tab = with_spot(:shape(Term { role: :ancestor(2) }), own: roster.read(raised_by_gran), streak: 2)
  tab.click(css(".scoreboard li button"))
  is_about_gran = heading(tab) == "What is Gran to Cy?"
  press_all(tab, [if is_about_gran { "mother" } else { "daughter" }, "Check"])
  expect heading(tab) == "That’s right!" and score(tab) == ["1 of 1", "1", "0"]
  expect tab.count(css(".pips .won")) == 2
  expect tab.texts(css(".finding"))
    == ["To mend this shape, name another way that they’re related."]

  tab.click("Keep practicing")
  buttons: List<Str> = if heading(tab) == "What is Gran to Cy?" {
    ["mother", "grandmother"]
  } else {
    ["daughter", "granddaughter"]
  }

  press_all(tab, buttons + ["Check"])
  expect tab.texts(css(".finding")) == ["That makes three, so this shape is mended."]
  expect score(tab) == ["2 of 2", "2", "1"]
}

// One line of eight generations, which is more than the form allows for at the least.
fn deep_family() -> Text {
  var people: List<Text> = [`{"name": "A0"}`]
  for n in 1..=7 {
    people.push("\{\"name\": \"A{n}\", \"parents\": [\"A{n - 1}\"]}")
  }

  "\{\"people\": [{people.join(",")}]}"
}

test "the form reaches as far as the family's longest line" {
  tab = open_tab("/")
  tab.click("My family")
  open_file(tab, deep_family())
  tab.click("Drill")
  press_all(tab, ["parent", "5× great-grandparent"])
  expect tab.texts(css(".draft strong")) == ["5× great-grandparent"]
  press_all(tab, ["cousin", "sixth", "5 times"])
  expect tab.texts(css(".draft strong")) == ["sixth cousin 5 times removed"]
}

// Calls Finn Lucy's brother, and gets all the rest right but for this answer about his mother.
fn finn_to_lucy(for_gail: Str) -> BrowserTab {
  tab = asking("Finn", "Lucy")
  press_all(tab, ["brother", "Check"])
  climb(tab, "Finn", "Theo")
  climb(tab, "Lucy", "Theo")
  climb(tab, "Finn", for_gail, noun: "other parent")
  climb(tab, "Lucy", "Kim", noun: "other parent")
  expect ladder_tags(tab) == ["Finn", "Gail", "Kim", "Lucy", "Theo"]
  press_all(tab, ["brother", "half", "Check"])
  expect ladder_tags(tab) == ["Finn", "Gail", "Kim", "Lucy", "Theo"]
  tab
}

test "someone who forgot a half sibling's other parent practices that link, and not the shape" {
  tab = finn_to_lucy("I don’t remember")
  expect tab.texts(css(".finding")) == [
    "The links. To remember: Gail is Finn’s mother.",
    "The counting. You got it right with the lines in view.",
  ]
  expect tab.texts(css(".spot")) == ["Finn’s parent"]

  tab.click("Practice that link")
  climb(tab, "Finn", "Gail")
  tab.click("Keep practicing")
  expect heading(tab) == "Which of these is Gail’s child?"
  press_all(tab, ["Finn", "Keep practicing"])
  is_about_finn = heading(tab) == "What is Finn to Lucy?"
  expect is_about_finn or heading(tab) == "What is Lucy to Finn?"
  press_all(tab, [if is_about_finn { "brother" } else { "sister" }, "half", "Check"])
  expect tab.is_visible("That makes three, so this link is mended.")
}

test "someone who knew both other parents and left out the half practices the shape" {
  tab = finn_to_lucy("Gail")
  expect tab.texts(css(".finding.good")) == ["The links. You knew every one."]
  expect tab.has_text(css(".finding:not(.good)"), "The counting. You said “brother”.")
  expect tab.texts(css(".spot")) == ["Pairs like Finn and Lucy"]
}

// Gives this first answer, and knows every link that's asked for. Returns what was asked.
fn asked_after(subject: Str, other: Str, buttons: [Str]) -> List<Text> {
  tab = asking(subject, other)
  press_all(tab, buttons)
  var asked = List<Text>()
  while tab.is_visible("I don’t remember") {
    sought = heading(tab).replace("Which of these is ", "").replace("?", "")
    from = id_in(lindqvists, sought.cut_text("’s").0)
    linked = if sought.ends_with("partner") {
      lindqvists.tree.partners(from)
    } else {
      lindqvists.tree.parents(from)
    }

    known = linked.map(id => lindqvists.name(id))
    name = tab.texts(css(".names button")).first_where(each => known.has(each))
      else panic("one is right")
    asked.push("{sought} {name}")
    press_all(tab, [name])
  }

  asked
}

test "someone who forgot a stepchild's mother practices that link, and not the shape" {
  tab = asking("Kim", "Finn")
  press_all(tab, ["mother", "Check"])
  climb(tab, "Kim", "Theo", noun: "partner")
  climb(tab, "Finn", "Theo")
  climb(tab, "Finn", "I don’t remember", noun: "other parent")
  expect ladder_tags(tab) == ["Finn", "Gail", "Kim", "Theo"]
  press_all(tab, ["mother", "step", "Check"])
  expect tab.texts(css(".finding")) == [
    "The links. To remember: Gail is Finn’s mother.",
    "The counting. You got it right with the lines in view.",
  ]
  expect tab.texts(css(".spot")) == ["Finn’s parent"]
  tab.click("Practice that link")
  climb(tab, "Finn", "Gail")
}

test "a step relationship's climb ends with the other parents that were entered" {
  set_time_limit(120s)
  expect asked_after("Omar", "Finn", ["brother", "half", "Check"])
    == ["Omar’s parent Kim", "Finn’s parent Theo", "Theo’s partner Kim", "Finn’s other parent Gail"]
  expect asked_after("Theo", "Omar", ["father", "Check"])
    == ["Theo’s partner Kim", "Omar’s parent Kim"]
}

test "calling a brother half or step is blamed on the counting only if both parents were known" {
  set_time_limit(120s)
  (bond, for_nora) = each(("half", "I don’t remember"), ("step", "Nora"))
  tab = asking("Ben", "Maya")
  press_all(tab, ["brother", bond, "Check"])
  climb(tab, "Ben", "Nora")
  climb(tab, "Maya", "Dev")
  climb(tab, "Ben", "Dev", noun: "other parent")
  climb(tab, "Maya", for_nora, noun: "other parent")
  press_all(tab, ["brother", "Check"])
  expect ladder_tags(tab) == ["Ben", "Dev", "Maya", "Nora"]
  expect tab.texts(css(".spot"))
    == [if for_nora == "Nora" { "Pairs like Ben and Maya" } else { "Maya’s parent" }]
}

test "a plain relationship's climb asks for every parent only after “half” or “step”" {
  set_time_limit(120s)
  two_links: List<Text> = ["Ben’s parent Nora", "Maya’s parent Dev"]
  expect asked_after("Ben", "Maya", ["cousin", "Check"]) == two_links
  expect asked_after("Ben", "Maya", ["I’m not sure"]) == two_links
  expect asked_after("Lucy", "Maya", ["cousin", "half", "Check"]) == [
    "Lucy’s parent Theo",
    "Theo’s parent Sam",
    "Maya’s parent Nora",
    "Nora’s parent June",
    "Theo’s other parent June",
    "Nora’s other parent Sam",
  ]
}

test "in my own family, the picture doesn't show that a parent is shared until both are asked" {
  tab = asking("Cy", "Di", own: roster.read(flos_family))
  press_all(tab, ["brother", "half", "Check"])
  climb(tab, "Cy", "Ann")
  climb(tab, "Di", "Bob")
  for (child, parent) in [("Cy", "Bob"), ("Di", "Ann")] {
    expect ladder_tags(tab) == ["?", "Ann", "Bob", "Cy", "Di"]
    expect tab.count(css(`.tree, .crown, [data-part="shared"]`)) == 0
    climb(tab, child, parent, noun: "other parent")
  }

  expect ladder_tags(tab) == ["Ann", "Bob", "Cy", "Di"]
  expect tab.count(css(`.crown, [data-part="shared"]`)) == 3
}

test "in my own family, the climb is from memory, and the tree is back at the recount" {
  tab = asking("Cy", "Ed", own: roster.read(anns_family))
  expect tab.count(css(".tree")) == 1 and not tab.is_checked("Hide the tree")
  press_all(tab, ["cousin", "Check"])
  for (child, parent) in [("Cy", "Ann"), ("Ed", "Di"), ("Di", "Ann"), ("Cy", "Bob")] {
    expect tab.count(css(".tree")) == 0 and not tab.is_visible("The tree")
    expect ladder_tags(tab).has("?") and not ladder_tags(tab).has("Bob")
    climb(tab, child, parent, noun: if parent == "Bob" { "other parent" } else { "parent" })
  }

  expect ladder_tags(tab) == ["Ann", "Bob", "Cy", "Di", "Ed"]
  tab.click("The tree")
  expect tab.count(css(".tree")) == 1
  tab.click("Hide the tree")
  expect tab.count(css(".tree")) == 0
}

test "in any family of my own, the climb's picture has only what has been told, and no controls" {
  tab = open_with(samples.grown(each(0..6)))
  if each(false, true) { tab.click("Hide the tree") }
  var told = heading(tab).replace("?", " ")
  tab.click("I’m not sure")
  expect tab.is_visible("I don’t remember")
  while tab.is_visible("I don’t remember") {
    told.add(tab.texts(css(".finding")).join(" "))
    names = tab.texts(css(".stage .name"))
    expect names.size >= 2 and names.all(name => name == "?" or told.contains("{name} "))
    expect tab.count(css(".stage :is(button, input)")) == 0
    tab.click("I don’t remember")
  }
}

test "the invented family keeps its tree during the climb, for someone who has their own too" {
  tab = open_with(roster.read(anns_family))
  press_all(tab, ["Invented", "I’m not sure"])
  expect heading(tab) == "Which of these is Rosa’s parent?" and tab.count(css(".tree")) == 1
}

test "“aunt” is right for an uncle's wife, moves that shape on, and gets the full term back" {
  tab = practicing("Kim", "Maya")
  press_all(tab, ["aunt", "Check"])
  expect heading(tab) == "That’s right!" and score(tab) == ["1 of 1", "1", "0"]
  expect tab.texts(css(".answer")) == ["Kim is Maya’s aunt by marriage."]
  expect tab.count(css(".pips .won")) == 1 and tab.count(css(".finding")) == 0
}

test "“uncle” is still wrong for a half-uncle" {
  tab = asking("Cy", "Ed", own: roster.read(anns_family))
  press_all(tab, ["uncle", "Check"])
  expect heading(tab) == "Which of these is Cy’s parent?"
}

// Flo's family, with these people marked as not coming too.
fn without(names: [Str]) -> Family {
  var family = roster.read(flos_family)
  for name in names { family.set_coming(id_in(family, name), false) }

  family
}

test "new questions leave out whoever isn't coming, but practice and its climb don't" {
  set_time_limit(120s)
  tab = open_with(without(["Cy"]))
  for _ in 0..20 {
    expect heading(tab).starts_with("What is ")
    expect not heading(tab).contains("Cy") and not heading(tab).contains("Ann")
    tab.reload()
  }

  for (subject, parent) in [("Cy", "Ann"), ("Ed", "Cy")] {
    practice = practicing(subject, "Flo", own: without(["Cy"]))
    practice.click("I’m not sure")
    climb(practice, subject, parent)
  }
}

test "the drill says so if no two people who are coming are related" {
  tab = open_with(without(["Bob", "Cy", "Di", "Ed"]))
  expect heading(tab) == "No two people who are coming are related"
  tab.click("Say who’s coming")
  expect heading(tab) == "What everyone is to"
}

test "the roll call's switch keeps the setting of the one that it replaced" {
  tab = open_tab("/")
  tab.store(:local, "settings", `{"hides_tree": false, "is_about_me": true}`)
  tab.reload()
  expect tab.is_checked("Roll call") and tab.texts(css(".purpose")) == ["Roll call"]
  asked = heading(tab)
  tab.reload()
  expect heading(tab) == asked and asked.ends_with(" to Maya?")
  tab.click("Roll call")
  expect tab.count(css(".purpose")) == 0 and heading(tab) != asked
}

test "in my own family, a roll call question has no tree until its recount" {
  tab = open_with(roster.read(flos_family))
  expect tab.count(css(".tree")) == 1 and not tab.is_checked("Hide the tree")
  tab.click("Roll call")
  var button = "I’m not sure"
  while not tab.is_visible("Show me") {
    expect tab.count(css(".tree")) == 0 and tab.count(css(".stage :is(button, input)")) == 0
    tab.click(button)
    button = "I don’t remember"
  }

  tab.click("The tree")
  expect tab.count(css(".tree")) == 1
}

// Answers whatever is asked rightly, and returns "r" if it was a review, or else "o".
fn finish_question(tab: BrowserTab) -> Text {
  kind = if tab.has_text(css(".exercise"), "Practice: ") { "r" } else { "o" }
  answer_rightly(tab, roster.read(flos_family))
  kind
}

// Flo's drill, just after a review of the grandparents whom she miscounted.
fn after_a_review() -> BrowserTab {
  tab = asking("Bob", "Flo", own: roster.read(flos_family))
  press_all(tab, ["father", "Check"])
  climb(tab, "Flo", "Di")
  climb(tab, "Di", "Bob")
  press_all(tab, ["father", "grandfather", "Check"])
  expect tab.texts(css(".spot")) == ["Pairs like Bob and Flo"]
  for _ in 0..3 {
    tab.click("Next question")
    if finish_question(tab) == "r" { return tab }
  }

  panic("no review came")
}

fn toggle_gia(tab: BrowserTab) {
  tab.click("Who’s who")
  tab.click("Gia is coming")
  tab.click("Drill")
}

test "the review that's due comes after saying who's coming, and after Undo and Redo too" {
  set_time_limit(120s)
  tab = after_a_review()
  for _ in 0..2 {
    tab.click("Next question")
    expect finish_question(tab) == "o"
  }

  toggle_gia(tab)
  expect tab.texts(css(".purpose")) == ["Practice: a shape that tripped you up"]
  for button in ["Undo", "Redo"] {
    tab.click("My family")
    tab.click(button)
    tab.click("Drill")
    expect tab.texts(css(".purpose")) == ["Practice: a shape that tripped you up"]
  }
}

test "with an edit after every question, every third is still a review" {
  set_time_limit(120s)
  tab = after_a_review()
  goes_on_first = each(false, true)
  var kinds = ""
  for _ in 0..6 {
    if goes_on_first { tab.click("Next question") }
    toggle_gia(tab)
    kinds.add(finish_question(tab))
  }

  expect kinds == "ooroor"
}
