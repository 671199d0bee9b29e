// A family: its people, with their names, and the tree that links them.
import json { Json }
import unicode
import ./ties { Tie }
import ./tree { Id, Link, Tree, are_these_two }
import ./words { Gender }

pub const max_name_length = 40

pub data Person is Json { key id: Id, name: Text, gender: Gender }

// A question names its people, so no two may have the same name.
pub type BadName = blank | too_long | taken(Text)

pub type Family {
  pub readonly people: List<Person> = [],
  pub readonly tree: Tree = Tree(),
  adoptions: List<Link> = [],
  // The person who's getting ready for the reunion.
  pub readonly me: Id? = none,
  // Those who are marked as not coming to it.
  absent: List<Id> = [],
  // This never goes back, since the practice list still has the ids of people who have gone.
  next_id: Id = 1,
}
  // Every link and every couple is between people of this family.
  // allow(slow-guard): A family has a few hundred people at most, and is checked as it's loaded.
  claim every link in @tree.links {
    is_among(link.child, @people) and is_among(link.parent, @people)
  }
  // allow(slow-guard): The same goes for its couples.
  claim every couple in @tree.couples {
    is_among(couple.first, @people) and is_among(couple.second, @people)
  }
  claim if @me is some(me) { is_among(me, @people) }
  claim every person in @people { person.id < @next_id }
  claim every id in @absent { id < @next_id }

pub Family is Json

fn is_among(id: Id, people: [Person]) -> Bool { people.any(person => person.id == id) }

pub fn Family.new() -> Family { Family {} }

// A family with nobody in it, which will give out none of the ids that this one has.
pub fn Family.emptied(self) -> Family { Family { absent: [], next_id: @next_id } }

// Becomes another version of itself, as for Undo.
pub fn Family.restore(edit self, version: Family) {
  claim identical(self, Family { ..version, next_id: @next_id }) and @next_id >= old @next_id

  self = Family { ..version, next_id: max(@next_id, version.next_id) }
}

pub fn Family.has(self, id: Id) -> Bool { is_among(id, @people) }

pub fn Family.ids(self) -> List<Id> { @people.map(person => person.id) }

pub fn Family.person(self, id: Id) -> Person {
  @people.first_where(person => person.id == id) else panic("nobody in the family has this id")
}

pub fn Family.name(self, id: Id) -> Text { @person(id).name }

pub fn Family.named(self, name: Str) -> Id? {
  claim if result is some(id) { @has(id) }

  wanted = unicode.name_key(unicode.trim(name))
  @people.first_where(person => unicode.name_key(person.name) == wanted)?.id
}

pub fn Family.is_adoptive(self, link: Link) -> Bool { @adoptions.has(link) }

// "Me" can have this mark, from when someone else was "me". It's kept for when someone else is
// again.
pub fn Family.is_marked_absent(self, id: Id) -> Bool { @absent.has(id) }

pub fn Family.is_coming(self, id: Id) -> Bool { id == @me or not @is_marked_absent(id) }

pub fn Family.coming(self) -> List<Id> {
  claim every id: Id { result.has(id) == (@has(id) and @is_coming(id)) }

  @ids().filter(id => @is_coming(id))
}

pub fn Family.with_everyone_coming(self) -> Family { Family { ..self, absent: [] } }

// What a tie makes its subject, such as "great-aunt".
pub fn Family.word_for(self, tie: Tie) -> Text {
  words.for_term(tie.term(@tree), @person(tie.subject.person).gender)
}

// All that the subject is to the other, closest first.
pub fn Family.words_for(self, subject: Id, other: Id) -> List<Text> {
  @words_for_each(ties.distinct(@tree, subject, other))
}

// What these ties make their subject, with no word twice.
pub fn Family.words_for_each(self, ways: [Tie]) -> List<Text> {
  var found = List<Text>()
  for tie in ways {
    word = @word_for(tie)
    if not found.has(word) { found.push(word) }
  }

  found
}

// What everyone is to one person, in short: the closest relationship, and a count of the rest.
pub fn Family.captions(self, other: Id) -> Map<Id, Text> {
  var captions = Map<Id, Text>()
  for id in @ids() {
    found = @words_for(id, other)
    closest = found.first() else continue
    captions[id] = if found.size == 1 { closest } else { "{closest} +{found.size - 1}" }
  }

  captions
}

// Trims a name, and fails unless `owner`, or else a new person, can have it.
fn Family.vet_name(self, name: Str, owner: Id?) -> Text {
  trimmed = unicode.trim(name)
  if unicode.name_key(trimmed).is_blank() { fail BadName.blank }
  if trimmed.char_count() > max_name_length { fail BadName.too_long }
  if @named(trimmed) is some(holder) and holder != owner { fail BadName.taken(@name(holder)) }
  trimmed
}

// The first person to be added is taken to be the one who's using the page.
pub fn Family.add_person(edit self, name: Str, gender: Gender) -> Id {
  claim if fails { identical(self, old self) }
  claim if succeeds {
    @ids() == old @ids() + [result] and not (old self).has(result)
  }

  claim identical(@tree, old @tree) and @adoptions == old @adoptions
  claim @absent == old @absent and (fails or @is_coming(result))

  person = Person { id: @next_id, name: @vet_name(name, none), gender }
  if @people.is_empty() { @me = person.id }
  @people.push(person)
  @next_id += 1
  person.id
}

pub fn Family.change_person(edit self, id: Id, name: Str, gender: Gender) {
  claim identical(self, Family { ..old self, people: @people }) and @ids() == old @ids()
  claim every at, person in old @people { person.id == id or @people[at] == person }
  claim if fails {
    identical(self, old self)
  } else {
    every person in @people {
      person.id != id or person == Person { id, name: unicode.trim(name), gender }
    }
  }

  vetted = @vet_name(name, id)
  @people = @people.map(person => if person.id == id {
    Person { id, name: vetted, gender }
  } else {
    person
  })
}

pub fn Family.remove_person(edit self, id: Id) {
  claim every person: Person {
    @people.has(person) == (person.id != id and old @people.has(person))
  }

  claim every a: Id, b: Id {
    @tree.is_parent(a, b) == (a != id and b != id and (old @tree).is_parent(a, b))
  }

  claim every a: Id, b: Id {
    @tree.are_couple(a, b) == (a != id and b != id and (old @tree).are_couple(a, b))
  }

  claim every link: Link {
    link.child == id or link.parent == id or @is_adoptive(link) == (old self).is_adoptive(link)
  }

  claim every other: Id {
    other == id or @is_coming(other) == (old self).is_coming(other)
  }

  @tree.remove_person(id)
  @absent.retain(other => other != id)
  @adoptions.retain(link => link.child != id and link.parent != id)
  @people.retain(person => person.id != id)
  if @me == id { @me = none }
}

// This does nothing for someone who has gone, as they may have in another tab.
pub fn Family.set_me(edit self, id: Id) {
  claim identical(self, Family { ..old self, me: if old @has(id) { id } else { old @me } })

  if @has(id) { @me = id }
}

pub fn Family.forget_me(edit self) {
  claim identical(self, Family { ..old self, me: none })

  @me = none
}

// This too does nothing for someone who has gone.
pub fn Family.set_coming(edit self, id: Id, is_coming: Bool) {
  // No relationship changes, since the tree doesn't, and nor does anything else.
  claim identical(self, Family { ..old self, absent: @absent })
  claim if @has(id) { @is_coming(id) == (is_coming or id == @me) }
  claim every other: Id {
    other == id or @is_coming(other) == (old self).is_coming(other)
  }

  if not @has(id) { return }
  @absent.retain(other => other != id)
  if not is_coming { @absent.push(id) }
}

pub fn Family.add_parent(edit self, link: Link, is_adoptive: Bool = false) {
  proved require @has(link.child) and @has(link.parent)

  // An adoptive link goes into the tree just as any other does.
  claim if succeeds { @tree.is_parent(link.parent, link.child) }
  claim every other: Link {
    other == link or @tree.links.has(other) == old @tree.links.has(other)
  }

  claim every other: Link {
    other == link or @is_adoptive(other) == (old self).is_adoptive(other)
  }

  claim @tree.couples == old @tree.couples and @people == old @people
  claim if fails { identical(self, old self) } else { @is_adoptive(link) == is_adoptive }

  @tree.add_link(link)
  @set_adoptive(link, is_adoptive)
}

// An adoptive link is accepted just when any other would be, and makes the very same tree. This is
// here to be proved, and the page doesn't call it.
pub fn an_adoptive_link_counts_fully(family: Family, link: Link) -> Bool {
  claim result

  if not family.has(link.child) or not family.has(link.parent) { return true }
  var by_birth = copy family, by_adoption = copy family
  _ = by_birth.add_parent(link) catch _ {}
  _ = by_adoption.add_parent(link, is_adoptive: true) catch _ {}
  by_birth.tree == by_adoption.tree
}

pub fn Family.set_adoptive(edit self, link: Link, is_adoptive: Bool) {
  // No relationship changes, since they're all derived from the tree.
  claim identical(@tree, old @tree)
  claim @is_adoptive(link) == is_adoptive
  claim every other: Link {
    other == link or @is_adoptive(other) == (old self).is_adoptive(other)
  }

  @adoptions.retain(other => other != link)
  if is_adoptive { @adoptions.push(link) }
}

pub fn Family.remove_parent(edit self, link: Link) {
  claim every other: Link {
    @tree.links.has(other) == (other != link and old @tree.links.has(other))
  }

  claim every other: Link {
    other == link or @is_adoptive(other) == (old self).is_adoptive(other)
  }

  claim @tree.couples == old @tree.couples and @people == old @people

  @tree.remove_link(link)
  @set_adoptive(link, false)
}

pub fn Family.add_couple(edit self, one: Id, other: Id) {
  proved require @has(one) and @has(other)

  claim fails == (one == other or old @tree.are_couple(one, other))
  claim every a: Id, b: Id {
    @tree.are_couple(a, b)
      == ((succeeds and are_these_two(a, b, one, other)) or (old @tree).are_couple(a, b))
  }

  claim @tree.links == old @tree.links and @people == old @people

  @tree.add_couple(one, other)
}

pub fn Family.remove_couple(edit self, one: Id, other: Id) {
  claim every a: Id, b: Id {
    @tree.are_couple(a, b) == (not are_these_two(a, b, one, other) and (old @tree).are_couple(a, b))
  }

  claim @tree.links == old @tree.links and @people == old @people

  @tree.remove_couple(one, other)
}

// The part of the family that bears on these people: their ancestors, and the partners of them all.
pub fn Family.around(self, people: [Id]) -> Family {
  ancestors = people.flat_map(person => @tree.lines_from(person)).map(line => line[line.size - 1])
  kept = Set.of(ancestors + ancestors.flat_map(person => @tree.partners(person)))
  var part = copy self
  for id in @ids() {
    if not kept.has(id) { part.remove_person(id) }
  }

  part
}
