import json
import ./tree

fn said(subject: Str, other: Str) -> List<Text> { lindqvists.words_for(id(subject), id(other)) }

test "the invented family has the relationships that it was drawn up to show" {
  expect said("Rosa", "Ben") == ["second cousin once removed"]
  expect said("Zoe", "Maya") == ["first cousin", "second cousin"]
  expect said("Iris", "Nora") == ["first cousin"]
  expect said("Iris", "Maya") == ["first cousin once removed", "aunt by marriage"]
  expect said("Finn", "Lucy") == ["half-brother"]
  expect said("Omar", "Finn") == ["stepbrother"]
  expect said("Jo", "Carmen") == ["child-in-law"]
  expect said("Hugo", "Maya") == ["great-great-uncle"]
  expect said("Gail", "Maya") == []
}

test "a family comes back from its roster as it was" {
  text = json.encode(roster.of(lindqvists))
  back = json.decode<Roster>(text).family()
  expect roster.of(back) == roster.of(lindqvists)
  expect back.is_adoptive(tree.Link { child: id("Iris"), parent: id("Ray") })
}

test "a roster has to keep a family's rules" {
  stray = Roster { people: [Entry { name: "Ann", parents: ["Bo"] }] }
  expect stray.family() fails roster.UnknownName { name: "Bo" }
  looped = [Entry { name: "Ann", parents: ["Bo"] }, Entry { name: "Bo", parents: ["Ann"] }]
  expect Roster { people: looped }.family() fails tree.Refusal.own_ancestor
}
