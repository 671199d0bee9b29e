import test_tabs { css, open_tab, role }
import ./helpers { add, start_family }

with test_tabs

test "the tree has a tag for everyone, and dashes the adoptive links" {
  tab = open_tab("/")
  expect tab.count(css(".tree .tag")) == 32
  expect tab.count(css(".tree .adoptive")) == 2
}

test "every screen fits a phone, even with the longest names" {
  tab = start_family()
  tab.resize(360, 740)
  tab.type("Name", "W".repeat(40))
  add(tab, "parent", "Wilhelmina ".repeat(3), "she")
  for screen in ["My family", "Look up", "Who’s who", "Drill"] {
    tab.click(screen)
    expect not tab.overflows_horizontally(css("html"))
  }

  for button in ["I’m not sure", "I don’t remember", "Show me"] {
    tab.click(role(:button, button))
    expect not tab.overflows_horizontally(css("html"))
  }
}

test "clicking about at random breaks nothing" {
  set_time_limit(120s)
  open_tab("/").run_random_steps(80)
}

test "editing at random breaks nothing" {
  set_time_limit(120s)
  tab = start_family()
  add(tab, "parent", "Mom", "she")
  add(tab, "sibling", "Kit", "he")
  tab.run_random_steps(80)
}
