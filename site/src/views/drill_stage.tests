import test_tabs { css, open_tab }
import ../helpers { anns_family, flos_family, heading, open_file, open_with, press_all }
import ../kinship/roster
import ../kinship/samples
import ./drill_steps { asking, climb, ladder_tags, whole_climb }

with test_tabs

test "with the tree hidden, the ladder shows only what has been climbed" {
  tab = open_tab("/")
  expect tab.count(css(".tree")) == 1
  tab.click("Hide the tree")
  expect tab.count(css(".tree")) == 0
  press_all(tab, ["I’m not sure", "Carmen"])
  expect tab.texts(css(".ladder .name")) == ["Rosa", "Carmen", "?", "Ben"]
  expect not tab.is_visible("The tree")
  press_all(tab, whole_climb[1..] + ["Show me"])
  expect heading(tab) == "You know the links. Now for the counting" and tab.is_visible("The tree")
}

test "in a large family, the drill draws just the part that bears on the question" {
  children = List.filled_by(45, n => `{"name": "Kid N", "parents": ["Ma"]}`.replace("N", "{n}"))
  tab = open_tab("/")
  tab.click("My family")
  open_file(tab, `{"people": [KIDS, {"name": "Ma"}]}`.replace("KIDS", children.join(",")))
  expect tab.count(css(".tree .tag")) == 46
  tab.click("Drill")
  expect 2 <= tab.count(css(".tree .tag")) <= 3 and tab.texts(css(".tree .name")).has("Ma")
  expect tab.count(css(`.tree [data-part="subject"], .tree [data-part="other"]`)) == 2
}

test "in my own family, the picture doesn't show that a parent is shared until both are asked" {
  tab = asking("Cy", "Di", own: roster.read(flos_family))
  press_all(tab, ["brother", "half", "Check"])
  climb(tab, "Cy", "Ann")
  climb(tab, "Di", "Bob")
  for (child, parent) in [("Cy", "Bob"), ("Di", "Ann")] {
    expect ladder_tags(tab) == ["?", "Ann", "Bob", "Cy", "Di"]
    expect tab.count(css(`.tree, .crown, [data-part="shared"]`)) == 0
    climb(tab, child, parent, noun: "other parent")
  }

  expect ladder_tags(tab) == ["Ann", "Bob", "Cy", "Di"]
  expect tab.count(css(`.crown, [data-part="shared"]`)) == 3
}

test "in my own family, the climb is from memory, and the tree is back at the recount" {
  tab = asking("Cy", "Ed", own: roster.read(anns_family))
  expect tab.count(css(".tree")) == 1 and not tab.is_checked("Hide the tree")
  press_all(tab, ["cousin", "Check"])
  for (child, parent) in [("Cy", "Ann"), ("Ed", "Di"), ("Di", "Ann"), ("Cy", "Bob")] {
    expect tab.count(css(".tree")) == 0 and not tab.is_visible("The tree")
    expect ladder_tags(tab).has("?") and not ladder_tags(tab).has("Bob")
    climb(tab, child, parent, noun: if parent == "Bob" { "other parent" } else { "parent" })
  }

  expect ladder_tags(tab) == ["Ann", "Bob", "Cy", "Di", "Ed"]
  tab.click("The tree")
  expect tab.count(css(".tree")) == 1
  tab.click("Hide the tree")
  expect tab.count(css(".tree")) == 0
}

test "in any family of my own, the climb's picture has only what has been told, and no controls" {
  tab = open_with(samples.grown(each(0..6)))
  if each(false, true) { tab.click("Hide the tree") }
  var told = heading(tab).replace("?", " ")
  tab.click("I’m not sure")
  expect tab.is_visible("I don’t remember")
  while tab.is_visible("I don’t remember") {
    told.add(tab.texts(css(".finding")).join(" "))
    names = tab.texts(css(".stage .name"))
    expect names.size >= 2 and names.all(name => name == "?" or told.contains("{name} "))
    expect tab.count(css(".stage :is(button, input)")) == 0
    tab.click("I don’t remember")
  }
}

test "the invented family keeps its tree during the climb, for someone who has their own too" {
  tab = open_with(roster.read(anns_family))
  press_all(tab, ["Invented", "I’m not sure"])
  expect heading(tab) == "Which of these is Rosa’s parent?" and tab.count(css(".tree")) == 1
}

test "in my own family, a roll call question has no tree until its recount" {
  tab = open_with(roster.read(flos_family))
  expect tab.count(css(".tree")) == 1 and not tab.is_checked("Hide the tree")
  tab.click("Roll call")
  var button = "I’m not sure"
  while not tab.is_visible("Show me") {
    expect tab.count(css(".tree")) == 0 and tab.count(css(".stage :is(button, input)")) == 0
    tab.click(button)
    button = "I don’t remember"
  }

  tab.click("The tree")
  expect tab.count(css(".tree")) == 1
}
