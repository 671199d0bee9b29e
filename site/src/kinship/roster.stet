// A family written out by name, as it is in a file that's passed round the cousins.
import json { Json }
import ./additions
import ./family { BadName, Family }
import ./tree { Id, Link, Refusal }
import ./words { Gender }

pub data Entry is Json {
  name: Text,
  gender: Gender = :neutral,
  parents: List<Text> = [],
  adoptive_parents: List<Text> = [],
  partners: List<Text> = [],
  is_coming: Bool = true,
}

pub data Roster is Json { people: List<Entry>, me: Text? = none }

pub data UnknownName { name: Text }

pub data BadFile { reason: Text }

pub fn write(from: Family) -> Text { json.pretty(json.encode(of(from))) }

pub fn read(text: Str) -> Family {
  found = json.try_decode<Roster>(text)
    else fail BadFile { reason: "It isn’t a family that this page saved." }
  if found.people.is_empty() { fail BadFile { reason: "There’s nobody in it." } }
  found.family() catch problem {
    reason = match problem {
      UnknownName(unknown) => "It links to {unknown.name}, who isn’t in it."
      BadName(:taken(name)) => "Two of its people are called {name}."
      BadName(_) => "One of its names is blank or too long."
      Refusal(refusal) => "One of its links was refused. {additions.explain_refusal(refusal)}"
    }

    fail BadFile { reason }
  }
}

// The same family, with ids that nobody has had in the one that it's replacing.
pub fn renumbered(from: Family, replacing: Family) -> Family {
  of(from).family(replacing: replacing) catch _ {
    panic("a family keeps the rules for entering it")
  }
}

fn of(from: Family) -> Roster {
  Roster { people: from.ids().map(id => entry_for(from, id)), me: from.me.map(me => from.name(me)) }
}

fn entry_for(from: Family, child: Id) -> Entry {
  person = from.person(child)
  partners = from.tree.partners(child).sorted().map(partner => from.name(partner))
  is_coming = not from.is_marked_absent(child)
  var entry = Entry { name: person.name, gender: person.gender, partners, is_coming }
  for parent in from.tree.parents(child) {
    edit names = if from.is_adoptive(Link { child, parent }) {
      entry.adoptive_parents
    } else {
      entry.parents
    }

    names.push(from.name(parent))
  }

  entry
}

// Enters the people and their links one at a time, so a file has to keep the same rules as typing.
pub fn Roster.family(self, replacing: Family = Family()) -> Family {
  var made = replacing.emptied()
  for entry in @people {
    id = made.add_person(entry.name, entry.gender)
    made.set_coming(id, entry.is_coming)
  }

  for entry in @people { add_links(edit made, entry) }
  if @me is some(me) { made.set_me(id_of(made, me)) } else { made.forget_me() }
  made
}

fn add_links(edit made: Family, entry: Entry) {
  child = id_of(made, entry.name)
  for name in entry.parents { made.add_parent(Link { child, parent: id_of(made, name) }) }
  for name in entry.adoptive_parents {
    made.add_parent(Link { child, parent: id_of(made, name) }, is_adoptive: true)
  }

  // A couple may be listed under either partner, or under both.
  for name in entry.partners {
    partner = id_of(made, name)
    if not made.tree.are_couple(child, partner) { made.add_couple(child, partner) }
  }
}

fn id_of(made: Family, name: Str) -> Id { made.named(name) else fail UnknownName { name } }
