import ./samples
import ./trace

test "names are trimmed, and have to tell people apart" {
  var family = Family()
  rosa = family.add_person("  Rosa ", :female)
  ben = family.add_person("Ben", :male)
  expect family.name(rosa) == "Rosa" and family.me == rosa
  expect family.add_person("ROSA", :female) fails BadName.taken("Rosa")
  expect family.add_person("\u{a0}", :female) fails BadName.blank
  expect family.add_person("a".repeat(41), :female) fails BadName.too_long
  expect family.change_person(ben, "rosa", :male) fails BadName.taken("Rosa")
  family.change_person(rosa, "ROSA", :neutral)
  expect family.person(rosa) == Person { id: rosa, name: "ROSA", gender: :neutral }
}

test "an adopted child is a full sibling" {
  var family = Family()
  iris = family.add_person("Iris", :female)
  ben = family.add_person("Ben", :male)
  for name in ["Ray", "Lena"] {
    parent = family.add_person(name, :neutral)
    family.add_parent(Link { child: iris, parent }, is_adoptive: true)
    family.add_parent(Link { child: ben, parent })
  }

  family.add_parent(Link { child: iris, parent: family.add_person("Ada", :female) })
  expect family.words_for(iris, ben) == ["sister"] and family.words_for(ben, iris) == ["brother"]
}

test "every way in which two people are related is worded, and each word once" (seed: Int) {
  family = samples.grown(seed)
  for other in family.ids() {
    all = ties.between(family.tree, 1, other)
      .map(tie => words.for_term(tie.term(family.tree), :neutral))
    expect family.words_for(1, other).sorted() == Set.of(all).keys().sorted()
  }
}

test "someone who's removed leaves nothing behind" {
  var family = Family()
  (iris, ray) = (family.add_person("Iris", :female), family.add_person("Ray", :male))
  link = Link { child: iris, parent: ray }
  family.add_parent(link, is_adoptive: true)
  family.remove_person(iris)
  expect family.ids() == [ray] and family.me is none
  expect family.tree.links.is_empty() and not family.is_adoptive(link)
}

test "the part of a family that's drawn for a question has all of that pair's ties" (seed: Int) {
  family = samples.grown(seed)
  for other in 2..=15 {
    found = ties.distinct(family.tree, 1, other)
    if found.is_empty() { continue }
    hops = found.flat_map(tie => trace.for_practice(family.tree, tie).hops())
    part = family.around(hops.flat_map(hop => [hop.from, hop.to]))
    expect hops.all(hop => hop.holds(part.tree))
    expect part.words_for(1, other) == family.words_for(1, other)
  }
}

type Few = Int where 1 <= it <= 4
type Edit = link(Few, Few, Bool) | unlink(Few, Few) | join(Few, Few) | part(Few, Few) | remove(Few)

// All that has been entered, as (child, parent) pairs, and each couple both ways round.
data Entered {
  people: List<Id> = [1, 2, 3, 4],
  links: List<(Id, Id)> = [],
  adoptions: List<(Id, Id)> = [],
  couples: List<(Id, Id)> = [],
}

fn Entered.descends(self, person: Id, elder: Id) -> Bool {
  person == elder or @links.any(((child, parent)) => child == person and @descends(parent, elder))
}

fn Entered.apply(edit self, change: Edit) {
  match change {
    :link(child, parent, is_adoptive) => {
      if not @people.has(child) or not @people.has(parent) { return }
      if @links.has((child, parent)) or @descends(parent, child) { return }
      @links.push((child, parent))
      if is_adoptive { @adoptions.push((child, parent)) }
    }
    :unlink(child, parent) => @forget(pair => pair == (child, parent))
    :join(a, b) => if a != b and @people.has(a) and @people.has(b) {
      @couples.extend([(a, b), (b, a)])
    }
    :part(a, b) => @couples.retain(pair => pair != (a, b) and pair != (b, a))
    :remove(gone) => {
      @people.retain(id => id != gone)
      @forget(pair => pair.0 == gone or pair.1 == gone)
      @couples.retain(pair => pair.0 != gone and pair.1 != gone)
    }
  }
}

fn Entered.forget(edit self, is_gone: fn((Id, Id)) -> Bool) {
  @links.retain(pair => not is_gone(pair))
  @adoptions.retain(pair => not is_gone(pair))
}

fn Family.apply(edit self, change: Edit) {
  match change {
    :link(child, parent, is_adoptive) => if @has(child) and @has(parent) {
      @add_parent(Link { child, parent }, is_adoptive: is_adoptive)
    }
    :unlink(child, parent) => @remove_parent(Link { child, parent })
    :join(a, b) => if @has(a) and @has(b) { @add_couple(a, b) }
    :part(a, b) => @remove_couple(a, b)
    :remove(gone) => @remove_person(gone)
  }
}

test "after any edits, a family holds just what a plain list of them does" (changes: List<Edit>) {
  var family = Family(), entered = Entered {}
  for name in ["A", "B", "C", "D"] { _ = family.add_person(name, :neutral) }
  for change in changes {
    _ = family.apply(change) catch _ {}
    entered.apply(change)
    expect family.ids() == entered.people
    for a in 1..=4 {
      for b in 1..=4 {
        expect family.tree.is_parent(b, a) == entered.links.has((a, b))
        expect family.is_adoptive(Link { child: a, parent: b }) == entered.adoptions.has((a, b))
        expect family.tree.are_couple(a, b) == entered.couples.has((a, b))
      }
    }

    expect json.try_decode<Family>(json.encode(family)) == family
  }
}

test "“me” counts as coming, and is back to their mark when someone else is “me”" {
  var family = Family()
  (flo, ann) = (family.add_person("Flo", :female), family.add_person("Ann", :female))
  family.set_coming(ann, false)
  expect family.is_coming(flo) and not family.is_coming(ann)
  family.set_me(ann)
  expect family.is_coming(flo) and family.is_coming(ann)
  family.set_me(flo)
  expect not family.is_coming(ann)
}

const older_save = `
  {"people": [{"id": 1, "name": "Al", "gender": "male"}, {"id": 2, "name": "Bo", "gender": "male"}],
   "tree": {"links": [{"child": 1, "parent": 2}], "couples": []},
   "adoptions": [], "me": 1, "next_id": 3}
  `

test "everyone is coming in a family that was saved before anyone could be marked" {
  saved = json.decode<Family>(older_save)
  expect saved.words_for(2, 1) == ["father"] and saved.is_coming(1) and saved.is_coming(2)
}
