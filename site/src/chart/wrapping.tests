test "text wraps at spaces and hyphens, and is cut short if it must be" {
  expect wrapped("second cousin once removed", 14, 3) == ["second cousin", "once removed"]
  expect wrapped("great-great-grandmother", 14, 3) == ["great-great-", "grandmother"]
  expect wrapped("Mary-Jo", 10, 2) == ["Mary-Jo"]
  expect wrapped("Éléonore de la Fontaine", 10, 2) == ["Éléonore", "de la Fon…"]
}
