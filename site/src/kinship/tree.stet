// Who is whose parent, and who is in a couple. Every relationship is derived from a Tree alone. It
// doesn't know which links are adoptive, so nothing that's derived can count them for less.
import json { Json }

// That's room for two birth parents and two adoptive ones.
pub const max_parents = 4

// Tracing tries each of a person's lines, and their number doubles with every generation in which
// close relatives have children together. Eight complete generations come to 255.
const max_lines = 500

pub type Id = Int
pub data Link is Json { child: Id, parent: Id }
pub data Couple is Json { first: Id, second: Id } where first < second

pub type Refusal = same_person | already_linked | too_many_parents | own_ancestor | too_tangled

pub type Tree { pub readonly links: List<Link> = [], pub readonly couples: List<Couple> = [] }
  // Links that went round in a loop couldn't be put in this order.
  claim is_eldest_first(@links)

pub Tree is Json

// Whether everyone's links to their parents come before the links to their children.
fn is_eldest_first(links: [Link]) -> Bool {
  every later in 0..links.size {
    every earlier in 0..=later { links[earlier].parent != links[later].child }
  }
}

pub fn Tree.new() -> Tree { Tree {} }

pub fn Tree.is_parent(self, parent: Id, child: Id) -> Bool { @links.has(Link { child, parent }) }

pub fn Tree.are_couple(self, one: Id, other: Id) -> Bool {
  one != other and @couples.has(Couple { first: min(one, other), second: max(one, other) })
}

pub fn Tree.parents(self, child: Id) -> List<Id> {
  claim every parent: Id { result.has(parent) == @is_parent(parent, child) }

  @links.filter(link => link.child == child).map(link => link.parent).sorted()
}

pub fn Tree.children(self, parent: Id) -> List<Id> {
  claim every child: Id { result.has(child) == @is_parent(parent, child) }

  @links.filter(link => link.parent == parent).map(link => link.child).sorted()
}

pub fn Tree.partners(self, person: Id) -> List<Id> {
  claim every partner: Id { result.has(partner) == @are_couple(person, partner) }

  var partners = List<Id>()
  for couple in @couples {
    if couple.first == person { partners.push(couple.second) }
    if couple.second == person { partners.push(couple.first) }
  }

  partners
}

pub fn Tree.add_link(edit self, link: Link) {
  claim if fails { identical(self, old self) }
  claim if succeeds {
    every other: Link {
      @links.has(other) == (other == link or old @links.has(other))
    }
  }

  claim @couples == old @couples

  // A link is refused only for a reason that's true.
  claim if fails :same_person { link.child == link.parent }
  claim if fails :already_linked { old @links.has(link) }
  claim if fails :too_many_parents { old @links.count(other => other.child == link.child) >= 4 }
  claim if succeeds { old @links.count(other => other.child == link.child) < 4 }
  claim if fails :own_ancestor { (old self).descends(link.parent, link.child) }

  if link.child == link.parent { fail Refusal.same_person }
  if @links.has(link) { fail Refusal.already_linked }
  if @parents(link.child).size >= max_parents { fail Refusal.too_many_parents }
  wanted = copy @links + [link]
  links = eldest_first(wanted) else {
    prove every knot: List<Link> {
      if is_knot_in(wanted, knot) { @descends(link.parent, link.child) }
    } by {
      a_knot_leads_to_the_new_link(self, link, knot, knot[0])

      // So the new link is in the knot, and climbing from it comes back round to it.
      a_knot_leads_to_the_new_link(self, link, knot, link)
    }

    fail Refusal.own_ancestor
  }

  if has_too_many_lines(links) { fail Refusal.too_tangled }
  @links = links
}

// The links come eldest first, so a parent's count is complete by the time that it's needed.
fn has_too_many_lines(links: [Link]) -> Bool {
  var counts = Map<Id, Int>()
  for link in links {
    count = (counts.get(link.child) else 1) + (counts.get(link.parent) else 1)
    if count > max_lines { return true }
    counts[link.child] = count
  }

  false
}

// Puts the links in order, or returns none if they go round in a loop.
fn eldest_first(links: [Link]) -> List<Link>? {
  claim if result is some(sorted) {
    is_eldest_first(sorted) and every link: Link { sorted.has(link) == links.has(link) }
  }

  claim if result is none {
    any knot: List<Link> { is_knot_in(links, knot) }
  }

  var sorted = List<Link>(), waiting: List<Link> = links
  while not waiting.is_empty() {
    invariant every done in sorted {
      every link in waiting { done.parent != link.child }
    }

    invariant every link: Link { links.has(link) == (sorted.has(link) or waiting.has(link)) }

    // If no link is ready, those that are waiting are a knot.
    ready = try waiting.find_where(link => waiting.all(other => other.child != link.parent))
    sorted.push(waiting.remove(ready))
  }

  sorted
}

// Some of the links, of which none is the eldest, since another leads on up from each.
spec fn is_knot_in(links: [Link], knot: [Link]) -> Bool {
  not knot.is_empty() and every link in knot {
    links.has(link) and knot.any(next => next.child == link.parent)
  }
}

// A tree has no knot of its own, so climbing one has to come to the link that's being added.
proof fn a_knot_leads_to_the_new_link(tree: Tree, added: Link, knot: [Link], from: Link) {
  require is_knot_in(tree.links + [added], knot) and knot.has(from)
  claim knot.has(added) and tree.descends(from.parent, added.child)
  decreases seniority(tree, from.parent)

  if knot.first_where(next => next.child == from.parent) is some(next) and next != added {
    a_knot_leads_to_the_new_link(tree, added, knot, next)
  }
}

// Whether someone is `elder`, or is any number of generations below them.
pub spec fn Tree.descends(self, person: Id, elder: Id) -> Bool {
  decreases seniority(self, person)

  person == elder or any link in @links { link.child == person and @descends(link.parent, elder) }
}

pub fn Tree.remove_link(edit self, link: Link) {
  claim every other: Link {
    @links.has(other) == (other != link and old @links.has(other))
  }

  claim @couples == old @couples

  @links.retain(other => other != link)
}

// Whether `a` and `b` are these two, in either order.
pub spec fn are_these_two(a: Id, b: Id, one: Id, other: Id) -> Bool {
  (a == one and b == other) or (a == other and b == one)
}

pub fn Tree.add_couple(edit self, one: Id, other: Id) {
  claim fails == (one == other or old @are_couple(one, other))
  claim if fails { identical(self, old self) }
  claim if succeeds {
    every a: Id, b: Id {
      @are_couple(a, b) == (are_these_two(a, b, one, other) or (old self).are_couple(a, b))
    }
  }

  claim @links == old @links

  if one == other { fail Refusal.same_person }
  if @are_couple(one, other) { fail Refusal.already_linked }
  @couples.push(Couple { first: min(one, other), second: max(one, other) })
}

pub fn Tree.remove_couple(edit self, one: Id, other: Id) {
  claim every a: Id, b: Id {
    @are_couple(a, b) == (not are_these_two(a, b, one, other) and (old self).are_couple(a, b))
  }

  claim @links == old @links

  @couples.retain(couple => (couple.first, couple.second) != (min(one, other), max(one, other)))
}

pub fn Tree.remove_person(edit self, person: Id) {
  claim every a: Id, b: Id {
    @is_parent(a, b) == (a != person and b != person and (old self).is_parent(a, b))
  }

  claim every a: Id, b: Id {
    @are_couple(a, b) == (a != person and b != person and (old self).are_couple(a, b))
  }

  @links.retain(link => link.child != person and link.parent != person)
  @couples.retain(couple => couple.first != person and couple.second != person)
}

// A line from a person is that person, then one of their parents, then one of that parent's, and so
// on. It may stop anywhere.
pub spec fn Tree.is_line_from(self, person: Id, line: [Id]) -> Bool {
  if line.first() != person { return false }
  line.size == 1 or (@is_parent(line[1], person) and @is_line_from(line[1], line[1..]))
}

pub fn Tree.lines_from(self, person: Id) -> List<List<Id>> {
  claim every line: List<Id> { result.has(line) == @is_line_from(person, line) }
  decreases seniority(self, person)

  var lines: List<List<Id>> = [[person]]
  parents = @parents(person)
  for done, parent in parents {
    invariant every line: List<Id> {
      lines.has(line)
        == (@is_line_from(person, line) and (line.size == 1 or parents[..done].has(line[1])))
    }

    prove @is_parent(parent, person)
    proof nobody_is_their_own_ancestor(self, person, [person, parent], 1)
    lines.append(starting_at(person, @lines_from(parent)))
  }

  lines
}

fn starting_at(person: Id, lines: [List<Id>]) -> List<List<Id>> {
  claim every line: List<Id> {
    result.has(line) == (line.first() == person and lines.has(line[1..]))
  }

  lines.map(line => [person] + line)
}

pub proof fn each_step_of_a_line_is_a_link(tree: Tree, person: Id, line: [Id], at: Int) {
  require tree.is_line_from(person, line) and 1 <= at < line.size
  claim tree.is_parent(line[at], line[at - 1])

  if at > 1 {
    each_step_of_a_line_is_a_link(tree, line[1], line[1..], at - 1)
  }
}

pub proof fn nobody_is_their_own_ancestor(tree: Tree, person: Id, line: [Id], steps: Int) {
  require tree.is_line_from(person, line) and 1 <= steps < line.size
  claim line[steps] != person
  claim seniority(tree, line[steps]) < seniority(tree, person)

  if steps > 1 {
    nobody_is_their_own_ancestor(tree, line[1], line[1..], steps - 1)
  }
}

pub proof fn nobody_is_on_a_line_twice(tree: Tree, person: Id, line: [Id], at: Int) {
  require tree.is_line_from(person, line) and 0 <= at < line.size
  claim every below in 0..at { line[below] != line[at] }

  if at > 0 {
    nobody_is_their_own_ancestor(tree, person, line, at)
    nobody_is_on_a_line_twice(tree, line[1], line[1..], at - 1)
  }
}

// Where someone first appears as a parent.
spec fn seniority(tree: Tree, person: Id) -> Int {
  tree.links.find_where(link => link.parent == person) else tree.links.size
}
