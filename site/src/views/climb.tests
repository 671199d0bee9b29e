// What the drill's climb asks for, and what it then blames.
import test_tabs { BrowserTab, css, open_tab, role }
import ../helpers { heading, press_all }
import ../kinship/finders { id_in }
import ../kinship/invented { lindqvists }
import ./drill_steps { answer, asking, climb, ladder_tags }

with test_tabs

// Calls Finn Lucy's brother, and gets all the rest right but for this answer about his mother.
fn finn_to_lucy(for_gail: Str) -> BrowserTab {
  tab = asking("Finn", "Lucy")
  press_all(tab, ["brother", "Check"])
  climb(tab, "Finn", "Theo")
  climb(tab, "Lucy", "Theo")
  climb(tab, "Finn", for_gail, noun: "other parent")
  climb(tab, "Lucy", "Kim", noun: "other parent")
  expect ladder_tags(tab) == ["Finn", "Gail", "Kim", "Lucy", "Theo"]
  press_all(tab, ["brother", "half", "Check"])
  expect ladder_tags(tab) == ["Finn", "Gail", "Kim", "Lucy", "Theo"]
  tab
}

// Gives this first answer, and knows every link that's asked for. Returns what was asked.
fn asked_after(subject: Str, other: Str, buttons: [Str]) -> List<Text> {
  tab = asking(subject, other)
  press_all(tab, buttons)
  var asked = List<Text>()
  while tab.is_visible("I don’t remember") {
    sought = heading(tab).replace("Which of these is ", "").replace("?", "")
    from = id_in(lindqvists, sought.cut_text("’s").0)
    linked = if sought.ends_with("partner") {
      lindqvists.tree.partners(from)
    } else {
      lindqvists.tree.parents(from)
    }

    known = linked.map(id => lindqvists.name(id))
    name = tab.texts(css(".names button")).first_where(each => known.has(each))
      else panic("one is right")
    asked.push("{sought} {name}")
    press_all(tab, [name])
  }

  asked
}

test "a double click doesn't answer the next link as well" {
  tab = open_tab("/")
  tab.click("I’m not sure")
  tab.double_click(role(:button, "I don’t remember"))
  expect heading(tab) == "Which of these is Carmen’s parent?"
}

test "someone who forgot a half sibling's other parent practices that link, and not the shape" {
  tab = finn_to_lucy("I don’t remember")
  expect tab.texts(css(".finding")) == [
    "The links. To remember: Gail is Finn’s mother.",
    "The counting. You got it right with the lines in view.",
  ]
  expect tab.texts(css(".spot")) == ["Finn’s parent"]

  tab.click("Practice that link")
  climb(tab, "Finn", "Gail")
  tab.click("Keep practicing")
  expect heading(tab) == "Which of these is Gail’s child?"
  press_all(tab, ["Finn", "Keep practicing"])
  is_about_finn = heading(tab) == "What is Finn to Lucy?"
  expect is_about_finn or heading(tab) == "What is Lucy to Finn?"
  press_all(tab, [if is_about_finn { "brother" } else { "sister" }, "half", "Check"])
  expect tab.is_visible("That makes three, so this link is mended.")
}

test "someone who knew both other parents and left out the half practices the shape" {
  tab = finn_to_lucy("Gail")
  expect tab.texts(css(".finding.good")) == ["The links. You knew every one."]
  expect tab.has_text(css(".finding:not(.good)"), "The counting. You said “brother”.")
  expect tab.texts(css(".spot")) == ["Pairs like Finn and Lucy"]
}

test "someone who forgot a stepchild's mother practices that link, and not the shape" {
  tab = asking("Kim", "Finn")
  press_all(tab, ["mother", "Check"])
  climb(tab, "Kim", "Theo", noun: "partner")
  climb(tab, "Finn", "Theo")
  climb(tab, "Finn", "I don’t remember", noun: "other parent")
  expect ladder_tags(tab) == ["Finn", "Gail", "Kim", "Theo"]
  press_all(tab, ["mother", "step", "Check"])
  expect tab.texts(css(".finding")) == [
    "The links. To remember: Gail is Finn’s mother.",
    "The counting. You got it right with the lines in view.",
  ]
  expect tab.texts(css(".spot")) == ["Finn’s parent"]
  tab.click("Practice that link")
  climb(tab, "Finn", "Gail")
}

test "a step relationship's climb ends with the other parents that were entered" {
  set_time_limit(120s)
  expect asked_after("Omar", "Finn", ["brother", "half", "Check"])
    == ["Omar’s parent Kim", "Finn’s parent Theo", "Theo’s partner Kim", "Finn’s other parent Gail"]
  expect asked_after("Theo", "Omar", ["father", "Check"])
    == ["Theo’s partner Kim", "Omar’s parent Kim"]
}

test "calling a brother half or step is blamed on the counting only if both parents were known" {
  set_time_limit(120s)
  (bond, for_nora) = each(("half", "I don’t remember"), ("step", "Nora"))
  tab = asking("Ben", "Maya")
  press_all(tab, ["brother", bond, "Check"])
  climb(tab, "Ben", "Nora")
  climb(tab, "Maya", "Dev")
  climb(tab, "Ben", "Dev", noun: "other parent")
  climb(tab, "Maya", for_nora, noun: "other parent")
  press_all(tab, ["brother", "Check"])
  expect ladder_tags(tab) == ["Ben", "Dev", "Maya", "Nora"]
  expect tab.texts(css(".spot"))
    == [if for_nora == "Nora" { "Pairs like Ben and Maya" } else { "Maya’s parent" }]
}

test "a plain relationship's climb asks for every parent only after “half” or “step”" {
  set_time_limit(120s)
  two_links: List<Text> = ["Ben’s parent Nora", "Maya’s parent Dev"]
  expect asked_after("Ben", "Maya", ["cousin", "Check"]) == two_links
  expect asked_after("Ben", "Maya", ["I’m not sure"]) == two_links
  expect asked_after("Lucy", "Maya", ["cousin", "half", "Check"]) == [
    "Lucy’s parent Theo",
    "Theo’s parent Sam",
    "Maya’s parent Nora",
    "Nora’s parent June",
    "Theo’s other parent June",
    "Nora’s other parent Sam",
  ]
}

test "a “half” that's first said at the recount is the counting, and no more links are asked for" {
  tab = asking("Ben", "Maya")
  tab.click("I’m not sure")
  climb(tab, "Ben", "Nora")
  climb(tab, "Maya", "Dev")
  answer(tab, ["brother", "half"])
  expect heading(tab) == "The count was right, but not the tie"
  expect tab.texts(css(".spot")) == ["Pairs like Ben and Maya"]
}
