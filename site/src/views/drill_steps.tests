// Steps that page tests take in the drill.
import json
import test_tabs { BrowserTab, css, open_tab, role }
import ../drill/answers
import ../drill/progress { Focus, Pair, Progress, Spot }
import ../helpers { flos_family, flos_family_with_abe, heading, open_with, press_all }
import ../kinship/family { Family }
import ../kinship/finders { first_tie }
import ../kinship/invented { lindqvists }
import ../kinship/roster

// The buttons for a first visit's first question, "What is Rosa to Ben?"
pub const whole_climb: List<Str> = ["Carmen", "Hugo", "Alma", "Nora", "June", "Pearl", "Otto"]
pub const right_answer: List<Str> = ["cousin", "second", "once", "Check"]
pub const swapped_answer: List<Str> = ["cousin", "twice", "Check"]

// The right answers out of those asked, the right answers in a row, and the spots mended.
pub fn score(tab: BrowserTab) -> List<Text> { tab.texts(css(".scoreboard dd")) }

pub fn answer(tab: BrowserTab, buttons: [Str]) { press_all(tab, buttons + ["Check"]) }

// Answers the "What is … to …?" that's up with the first of the pair's terms.
pub fn answer_rightly(tab: BrowserTab, family: Family) {
  (subject, other) = heading(tab).replace("What is ", "").replace("?", "").cut_text(" to ")
  tie = first_tie(family, subject, other else panic("it's about two people"))
  truth = tie.term(family.tree)
  for row in answers.rows(truth, family.person(tie.subject.person).gender, 5) {
    choice = row.choices.first_where(each => each.term == truth) else panic("it's on offer")
    tab.click(css(".choices[aria-label='{row.title}'] button", text: choice.label))
  }

  tab.click("Check")
  expect heading(tab) == "That’s right!"
}

// Opens a family with one spot to practice, which `streak` right answers have moved on. Here and
// below, the family is the invented one unless `own` is given.
pub fn with_spot(focus: Focus, own: Family? = none, streak: Int = 0) -> BrowserTab {
  (tab, slot) = if own is some(family) {
    (open_with(family), "own")
  } else {
    (open_tab("/"), "invented")
  }

  spots: List<Spot> = [Spot { focus, origin: Pair { subject: 1, other: 1 }, streak }]
  tab.store(:local, "scores", "\{\"{slot}\": {json.encode(Progress { spots })}}")
  tab
}

// Opens the drill on these two, as the practice of their shape.
pub fn practicing(subject: Str, other: Str, own: Family? = none) -> BrowserTab {
  family = own else lindqvists
  tab = with_spot(progress.on_shape(first_tie(family, subject, other).term(family.tree)), own: own)
  for _ in 0..200 {
    tab.click(css(".scoreboard li button"))
    if heading(tab) == "What is {subject} to {other}?" { return tab }
  }

  panic("the practice never came to these two")
}

// The same question, with nothing on the practice list.
pub fn asking(subject: Str, other: Str, own: Family? = none) -> BrowserTab {
  tab = practicing(subject, other, own: own)
  tab.store(:local, "scores", none)
  tab
}

// Expects to be asked for this person's parent, and presses a button.
pub fn climb(tab: BrowserTab, child: Str, button: Str, noun: Str = "parent") {
  expect heading(tab) == "Which of these is {child}’s {noun}?"
  tab.click(role(:button, button))
}

pub fn ladder_tags(tab: BrowserTab) -> List<Text> { tab.texts(css(".ladder .name")).sorted() }

// Flo's drill at the verdict, after she called Ed a second cousin and then got all the rest right.
pub fn flo_having_miscounted_ed() -> BrowserTab {
  tab = asking("Ed", "Flo", own: flos_family_with_abe())
  answer(tab, ["cousin", "second"])
  for (child, parent) in [("Ed", "Cy"), ("Cy", "Ann"), ("Flo", "Di"), ("Di", "Bob")] {
    climb(tab, child, parent)
  }

  answer(tab, ["cousin"])
  expect tab.texts(css(".spot")) == ["Pairs like Ed and Flo"]
  tab
}

// The guest whom the roll call is asking about.
pub fn called(tab: BrowserTab, me: Str = "Flo") -> Text {
  expect tab.texts(css(".purpose")) == ["Roll call"]
  heading(tab).strip_prefix("What is ")?.strip_suffix(" to {me}?") else panic("it's about me")
}

// Turns the roll call's switch the other way. Each use of it draws a new question, so it's then
// turned back and forth until this one comes.
pub fn switch_roll_call_until(tab: BrowserTab, question: Str) {
  tab.click("Roll call")
  while heading(tab) != question {
    for _ in 0..2 { tab.click("Roll call") }
  }
}

// Flo's drill, once the roll call has found that she knows all four of her guests.
pub fn flo_knowing_all() -> BrowserTab {
  family = roster.read(flos_family)
  tab = open_with(family)
  tab.click("Roll call")
  for _ in 0..4 {
    expect ["Bob", "Cy", "Di", "Ed"].has(called(tab))
    answer_rightly(tab, family)
    tab.click("Next question")
  }

  tab
}
