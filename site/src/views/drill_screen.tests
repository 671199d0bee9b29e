import test_tabs { css, open_tab }
import ../helpers { heading, open_file, press_all }
import ./drill_steps { right_answer, score, swapped_answer, whole_climb }

with test_tabs

// One line of eight generations, which is more than the form allows for at the least.
fn deep_family() -> Text {
  var people: List<Text> = [`{"name": "A0"}`]
  for n in 1..=7 {
    people.push("\{\"name\": \"A{n}\", \"parents\": [\"A{n - 1}\"]}")
  }

  "\{\"people\": [{people.join(",")}]}"
}

test "a question outlasts a look at another screen, and the score outlasts a reload" {
  tab = open_tab("/")
  press_all(tab, swapped_answer + ["Carmen"])
  tab.click("Look up")
  tab.click("Drill")
  press_all(tab, whole_climb[1..] + swapped_answer)
  tab.reload()
  expect score(tab) == ["0 of 1", "0", "0"]
  tab.click("Practice: Pairs like Rosa and Ben")
  press_all(tab, right_answer)
  expect heading(tab) == "That’s right!"
}

test "a question that's left halfway isn't scored, and adds nothing to practice" {
  tab = open_tab("/")
  press_all(tab, swapped_answer + ["I don’t remember"])
  expect tab.is_visible("Here’s one to learn. Carmen is Rosa’s mother.")
  tab.reload()
  expect score(tab) == ["0 of 0", "0", "0"] and tab.count(css(".spot")) == 0
  expect heading(tab) == "What is Rosa to Ben?"
}

test "two tabs add to the same score" {
  (one, other) = (open_tab("/"), open_tab("/"))
  press_all(one, right_answer[..3])
  press_all(other, right_answer)
  one.click("Check")
  expect score(one) == ["2 of 2", "2", "0"] and score(other) == score(one)
}

test "the form reaches as far as the family's longest line" {
  tab = open_tab("/")
  tab.click("My family")
  open_file(tab, deep_family())
  tab.click("Drill")
  press_all(tab, ["parent", "5× great-grandparent"])
  expect tab.texts(css(".draft strong")) == ["5× great-grandparent"]
  press_all(tab, ["cousin", "sixth", "5 times"])
  expect tab.texts(css(".draft strong")) == ["sixth cousin 5 times removed"]
}
