import test_tabs { css, open_tab }
import ../helpers { anns_family, heading, open_file, press_all, raised_by_gran }
import ../kinship/roster
import ./drill_steps {
  answer, asking, ladder_tags, practicing, right_answer, score, swapped_answer, whole_climb,
}

with test_tabs

test "a right answer is scored, and shown on the ladder" {
  tab = open_tab("/")
  expect heading(tab) == "What is Rosa to Ben?" and tab.is_disabled("Check")
  expect tab.count(css(".tree .lit")) == 0
  press_all(tab, right_answer[..3])
  expect tab.texts(css(".draft")) == ["Rosa is Ben’s second cousin once removed"]
  tab.click("Check")
  expect heading(tab) == "That’s right!" and score(tab) == ["1 of 1", "1", "0"]
  expect tab.texts(css(".ladder .note"))
    == ["siblings", "first cousins", "second cousins", "once removed"]
  expect tab.is_focused("Next question")
  tab.click("Next question")
  expect heading(tab).starts_with("What is ") and heading(tab) != "What is Rosa to Ben?"
  expect tab.is_disabled("Check")
}

// This is the example in README.md.
test "someone who knows every link is told of the mix-up, and practices the shape elsewhere" {
  tab = open_tab("/")
  press_all(tab, swapped_answer + whole_climb)
  expect tab.texts(css(".ladder .step")) == ["1", "2", "3", "1", "2", "3", "4"]
  expect tab.count(css(".ladder .note")) == 0
  press_all(tab, right_answer)
  expect heading(tab) == "Degree and “removed” got mixed up"
  expect tab.texts(css(".finding.good")) == ["The links. You knew every one."]
  expect tab.has_text(css(".finding:not(.good)"), "You said “first cousin twice removed”.")
  expect tab.texts(css(".spot")) == ["Pairs like Rosa and Ben"]
  for button in ["Practice this shape", "Keep practicing", "Keep practicing"] {
    tab.click(button)
    expect not heading(tab).contains("Rosa") and not heading(tab).contains("Ben")
    expect not tab.screen().contains("once removed")
    press_all(tab, right_answer)
  }

  expect tab.is_visible("That makes three, so this shape is mended.")
  expect score(tab) == ["3 of 4", "3", "1"] and tab.count(css(".spot")) == 0
}

test "the less obvious of two relationships is accepted, and the other is mentioned" {
  tab = open_tab("/")
  tab.click("Roll call")
  tab.click("My family")
  open_file(tab, raised_by_gran)
  tab.click("Drill")
  (buttons, also): (List<Str>, Str) = match heading(tab) {
    "What is Gran to Cy?" => (["mother", "grandmother"], "mother")
    else => (["sister", "half"], "mother")
  }

  press_all(tab, buttons + ["Check"])
  expect heading(tab) == "That’s right!"
  expect tab.texts(css(".also"))
    == ["They’re related in more than one way, so “{also}” would be right too."]
}

test "“aunt” is right for an uncle's wife, moves that shape on, and gets the full term back" {
  tab = practicing("Kim", "Maya")
  press_all(tab, ["aunt", "Check"])
  expect heading(tab) == "That’s right!" and score(tab) == ["1 of 1", "1", "0"]
  expect tab.texts(css(".answer")) == ["Kim is Maya’s aunt by marriage."]
  expect tab.count(css(".pips .won")) == 1 and tab.count(css(".finding")) == 0
}

test "“uncle” is still wrong for a half-uncle" {
  tab = asking("Cy", "Ed", own: roster.read(anns_family))
  press_all(tab, ["uncle", "Check"])
  expect heading(tab) == "Which of these is Cy’s parent?"
}

test "a right answer's picture has the other parents of half siblings, but not a stepchild's" {
  step = asking("Kim", "Finn")
  answer(step, ["mother", "step"])
  expect heading(step) == "That’s right!" and ladder_tags(step) == ["Finn", "Kim", "Theo"]

  half = asking("Finn", "Lucy")
  answer(half, ["brother", "half"])
  expect heading(half) == "That’s right!"
  expect ladder_tags(half) == ["Finn", "Gail", "Kim", "Lucy", "Theo"]
}
