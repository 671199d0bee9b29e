import test_tabs { css, open_tab }

with test_tabs

test "the tree has a tag for everyone, and dashes the adoptive links" {
  tab = open_tab("/")
  expect tab.count(css(".tree .tag")) == 32
  expect tab.count(css(".tree .adoptive")) == 2
}
