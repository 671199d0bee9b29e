fn linked(pairs: [(Id, Id)]) -> Tree {
  var tree = Tree()
  for (child, parent) in pairs { tree.add_link(Link { child, parent }) }
  tree
}

test "links can be entered in any order" {
  tree = linked([(1, 2), (3, 4), (2, 3), (1, 5)])
  expect tree.parents(1) == [2, 5] and tree.children(3) == [2]
  expect tree.lines_from(1) == [[1], [1, 2], [1, 2, 3], [1, 2, 3, 4], [1, 5]]
}

test "impossible links are refused" {
  expect linked([(1, 1)]) fails Refusal.same_person
  expect linked([(1, 2), (1, 2)]) fails Refusal.already_linked
  expect linked([(1, 2), (2, 3), (3, 1)]) fails Refusal.own_ancestor
  expect linked([(1, 2), (1, 3), (1, 4), (1, 5), (1, 6)]) fails Refusal.too_many_parents
}

test "a couple is the same from either side" {
  var tree = Tree()
  tree.add_couple(2, 1)
  expect tree.partners(1) == [2] and tree.partners(2) == [1]
  expect tree.add_couple(1, 2) fails Refusal.already_linked
  tree.remove_couple(1, 2)
  expect not tree.are_couple(2, 1)
}

test "a person's links go with them" {
  var tree = linked([(1, 2), (2, 3), (4, 3)])
  tree.add_couple(2, 5)
  tree.remove_person(2)
  expect tree.links == [Link { child: 4, parent: 3 }] and tree.couples.is_empty()
}

type Few = Int where 0 <= it < 5

test "a link is refused as a loop only if it would make one" (pairs: List<(Few, Few)>) {
  var tree = Tree()
  for (child, parent) in pairs {
    if child == parent or tree.is_parent(parent, child) { continue }
    if tree.lines_from(parent).any(line => line.has(child)) {
      expect tree.add_link(Link { child, parent }) fails Refusal.own_ancestor
    } else {
      tree.add_link(Link { child, parent })
    }
  }
}

test "saved links that go round in a loop can't be read" {
  looped = `{"links":[{"child":1,"parent":2},{"child":2,"parent":1}]}`
  expect json.try_decode<Tree>(looped) is none
  expect json.try_decode<Tree>(`{"links":[{"child":1,"parent":2}]}`) is not none
}

// In each generation, the same two siblings have two children.
fn ladder(generations: Int) -> Tree {
  var pairs = List<(Id, Id)>()
  for child in 2..generations * 2 {
    pairs.extend([(child, child / 2 * 2 - 2), (child, child / 2 * 2 - 1)])
  }

  linked(pairs)
}

test "a family with too many lines to trace is refused" {
  expect ladder(8).lines_from(15).size == 255
  expect ladder(9) fails Refusal.too_tangled
}

test "someone can have 500 lines, and no more" {
  // In the ladder, 15 has 255 lines, 13 has 127, 11 has 63, 9 has 31, 7 has 15 and 5 has 7.
  var tree = ladder(8)
  for (child, parent) in [(20, 9), (20, 7), (20, 5), (21, 15), (21, 13), (21, 11), (21, 20)] {
    tree.add_link(Link { child, parent })
  }

  expect tree.lines_from(21).size == 500

  // The line that's one too many may be added below, or far above.
  expect tree.add_link(Link { child: 22, parent: 21 }) fails Refusal.too_tangled
  expect tree.add_link(Link { child: 20, parent: 23 }) fails Refusal.too_tangled
}
