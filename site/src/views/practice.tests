// How the drill lists a weak spot, practices it and mends it.
import test_tabs { BrowserTab, css, open_tab }
import ../drill/advice
import ../drill/progress
import ../helpers { heading, press_all, raised_by_gran }
import ../kinship/roster
import ../kinship/terms { Term }
import ../kinship/trace
import ./drill_steps {
  answer, asking, climb, flo_having_miscounted_ed, right_answer, score, swapped_answer, whole_climb,
  with_spot,
}

with test_tabs

test "someone who forgot a parent practices that one link" {
  tab = open_tab("/")
  press_all(tab, swapped_answer + ["Carmen", "Walt"])
  expect tab.is_visible("Here’s one to learn. Hugo is Carmen’s father.")
  expect tab.count(css(".tree .lit")) == 2
  press_all(tab, whole_climb[2..] + right_answer)
  expect heading(tab) == "One link slipped your mind"
    and tab.texts(css(".spot")) == ["Carmen’s parent"]

  tab.click("Practice that link")
  expect heading(tab) == "Which of these is Carmen’s parent?" and tab.count(css(".tree")) == 0
  press_all(tab, ["Hugo", "Keep practicing"])
  expect heading(tab) == "Which of these is Hugo’s child?" and tab.count(css(".pips .won")) == 1
  expect tab.texts(css(".spot")) == ["Hugo’s child"]
  press_all(tab, ["I don’t remember"])
  expect tab.is_visible("Carmen is Hugo’s daughter.") and tab.count(css(".pips .won")) == 0
}

test "each weak spot's button practices that spot, and one comes back unasked" {
  tab = open_tab("/")
  press_all(
    tab,
    swapped_answer + ["Carmen", "I don’t remember"] + whole_climb[2..] + swapped_answer,
  )
  expect heading(tab) == "One link slipped, and so did the counting"
  expect tab.texts(css(".spot")) == ["Carmen’s parent", "Pairs like Rosa and Ben"]
  tab.click("Next question")
  expect heading(tab) == "Which of these is Carmen’s parent?"
  tab.click("Practice: Pairs like Rosa and Ben")
  expect tab.texts(css(".purpose")) == ["Practice: a shape that tripped you up"]
  press_all(tab, right_answer)
  expect tab.texts(css("li:has(.won) .spot")) == ["Pairs like Rosa and Ben"]
}

test "a link's place on the practice list never names the person who's being asked for" {
  family = roster.read(
    `{"people": [{"name": "Al", "partners": ["Bo"]}, {"name": "Bo"}, {"name": "Cy", "parents": ["Al"]}]}`
  )
  focus = progress.on_link(trace.hops_from(family.tree, 1)[each(0, 1)])
  tab = with_spot(focus, own: family, streak: each(0..3))
  tab.click(css(".scoreboard li button"))
  if tab.is_visible("I’m not sure") { tab.click("I’m not sure") }

  // A label names one end of a link, so while that link is asked for, it has to be the question's.
  :link(link) = focus else panic("it's a link")
  var times_asked = 0
  while tab.is_visible("I don’t remember") {
    for hop in [link, link.reversed()] {
      if heading(tab) != "Which of these is {advice.sought(family, hop)}?" { continue }
      expect not tab.has_text(css(".spot"), family.name(hop.to))
      times_asked += 1
    }

    tab.click("I don’t remember")
  }

  expect times_asked == 1
}

test "naming another of a pair's relationships is right, but doesn't mend the one in practice" {
  tab = with_spot(:shape(Term { role: :ancestor(2) }), own: roster.read(raised_by_gran), streak: 2)
  tab.click(css(".scoreboard li button"))
  is_about_gran = heading(tab) == "What is Gran to Cy?"
  press_all(tab, [if is_about_gran { "mother" } else { "daughter" }, "Check"])
  expect heading(tab) == "That’s right!" and score(tab) == ["1 of 1", "1", "0"]
  expect tab.count(css(".pips .won")) == 2
  expect tab.texts(css(".finding"))
    == ["To mend this shape, name another way that they’re related."]

  tab.click("Keep practicing")
  buttons: List<Str> = if heading(tab) == "What is Gran to Cy?" {
    ["mother", "grandmother"]
  } else {
    ["daughter", "granddaughter"]
  }

  press_all(tab, buttons + ["Check"])
  expect tab.texts(css(".finding")) == ["That makes three, so this shape is mended."]
  expect score(tab) == ["2 of 2", "2", "1"]
}

// Al and Cy aren't a couple, and Di is Bo's stepmother.
const bos_family = `
  {"people": [
    {"name": "Al", "gender": "male", "partners": ["Di"]},
    {"name": "Bo", "gender": "male", "parents": ["Al", "Cy"]},
    {"name": "Cy", "gender": "female"},
    {"name": "Di", "gender": "female"}
  ]}
  `

test "a stepchild's other parent is practiced without the stepparent" {
  tab = asking("Di", "Bo", own: roster.read(bos_family))
  answer(tab, ["mother"])
  climb(tab, "Di", "Al", noun: "partner")
  climb(tab, "Bo", "Al")
  climb(tab, "Bo", "I don’t remember", noun: "other parent")
  answer(tab, ["mother", "step"])
  expect tab.texts(css(".spot")) == ["Bo’s parent"]

  tab.click("Practice that link")
  climb(tab, "Bo", "Cy")
  tab.click("Keep practicing")
  climb(tab, "Cy", "Bo", noun: "child")
  tab.click("Keep practicing")
  expect heading(tab) == "What is Cy to Bo?"
  answer(tab, ["mother"])
  expect tab.is_visible("That makes three, so this link is mended.")
  expect tab.count(css(".spot")) == 0
}

// Presses these buttons in My family, and returns the practice list that's left.
fn spots_after(tab: BrowserTab, labels: [Str]) -> List<Text> {
  tab.click("My family")
  press_all(tab, labels)
  tab.click("Drill")
  tab.texts(css(".spot"))
}

test "a shape outlasts its pair while others have it, and Undo brings back its name" {
  tab = flo_having_miscounted_ed()
  expect spots_after(tab, ["Pick Ed", "Remove Ed"]) == ["A shape from before"]
  tab.click("Practice: A shape from before")
  expect heading(tab) is "What is Abe to Flo?" | "What is Flo to Abe?"
  expect spots_after(tab, ["Pick Abe", "Remove Abe"]) == []
  expect spots_after(tab, ["Undo", "Undo"]) == ["Pairs like Ed and Flo"]
}
