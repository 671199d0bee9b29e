// When a weak spot comes back unasked.
import test_tabs { BrowserTab, css }
import ../helpers { flos_family, flos_family_with_abe, press_all }
import ../kinship/roster
import ./drill_steps { answer_rightly, asking, climb, flo_having_miscounted_ed }

with test_tabs

// Answers whatever is asked rightly, and returns "r" if it was a review, or else "o".
fn finish_question(tab: BrowserTab) -> Text {
  kind = if tab.has_text(css(".exercise"), "Practice: ") { "r" } else { "o" }
  answer_rightly(tab, roster.read(flos_family))
  kind
}

// Flo's drill, just after a review of the grandparents whom she miscounted.
fn after_a_review() -> BrowserTab {
  tab = asking("Bob", "Flo", own: roster.read(flos_family))
  press_all(tab, ["father", "Check"])
  climb(tab, "Flo", "Di")
  climb(tab, "Di", "Bob")
  press_all(tab, ["father", "grandfather", "Check"])
  expect tab.texts(css(".spot")) == ["Pairs like Bob and Flo"]
  for _ in 0..3 {
    tab.click("Next question")
    if finish_question(tab) == "r" { return tab }
  }

  panic("no review came")
}

fn toggle_gia(tab: BrowserTab) {
  tab.click("Who’s who")
  tab.click("Gia is coming")
  tab.click("Drill")
}

test "the review that's due comes after saying who's coming, and after Undo and Redo too" {
  set_time_limit(120s)
  tab = after_a_review()
  for _ in 0..2 {
    tab.click("Next question")
    expect finish_question(tab) == "o"
  }

  toggle_gia(tab)
  expect tab.texts(css(".purpose")) == ["Practice: a shape that tripped you up"]
  for button in ["Undo", "Redo"] {
    tab.click("My family")
    tab.click(button)
    tab.click("Drill")
    expect tab.texts(css(".purpose")) == ["Practice: a shape that tripped you up"]
  }
}

test "with an edit after every question, every third is still a review" {
  set_time_limit(120s)
  tab = after_a_review()
  goes_on_first = each(false, true)
  var kinds = ""
  for _ in 0..6 {
    if goes_on_first { tab.click("Next question") }
    toggle_gia(tab)
    kinds.add(finish_question(tab))
  }

  expect kinds == "ooroor"
}

test "a visit's second question is a review, which comes again just after the switch cuts it short" {
  family = flos_family_with_abe()
  tab = flo_having_miscounted_ed()
  tab.reload()
  expect tab.count(css(".purpose")) == 0
  answer_rightly(tab, family)
  tab.click("Next question")
  expect tab.texts(css(".purpose")) == ["Practice: a shape that tripped you up"]
  tab.click("Roll call")
  expect tab.texts(css(".purpose")) == ["Roll call"]
  answer_rightly(tab, family)
  tab.click("Next question")
  expect tab.texts(css(".purpose")) == ["Practice: a shape that tripped you up"]
}
