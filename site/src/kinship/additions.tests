import ./finders { id_in }
import ./samples

// Adds a relative with the links that start out ticked.
fn add(edit made: Family, kind: Kind, to: Str, name: Str) {
  person = id_in(made, to)
  likely = suggested(made.tree, kind, person).filter(each => each.1).map(each => each.0)
  made =
    added(made, Addition { name, gender: :female, attachments: required(kind, person) + likely })
}

fn said(made: Family, subject: Str, other: Str) -> List<Text> {
  made.words_for(id_in(made, subject), id_in(made, other))
}

fn with_a_mother() -> Family {
  var made = Family()
  _ = made.add_person("Me", :female)
  add(edit made, :parent, "Me", "Mom")
  made
}

test "a second parent joins the first, and takes on the siblings" {
  var made = with_a_mother()
  add(edit made, :sibling, "Me", "Sis")
  add(edit made, :parent, "Me", "Mama")
  expect said(made, "Mama", "Mom") == ["partner"] and said(made, "Mama", "Sis") == ["mother"]
  add(edit made, :child, "Mom", "Baby")
  expect said(made, "Mama", "Baby") == ["mother"]
}

test "a second partner isn't taken for anyone's parent" {
  var made = with_a_mother()
  add(edit made, :partner, "Mom", "Ann")
  add(edit made, :partner, "Mom", "Bea")
  expect said(made, "Ann", "Me") == ["mother"] and said(made, "Bea", "Me") == ["stepmother"]
}

test "a name that's already there links that person, if it can" {
  var made = with_a_mother()
  add(edit made, :parent, "Mom", "Gran")
  add(edit made, :child, "Gran", " me ")
  expect made.people.size == 3 and said(made, "Gran", "Me") == ["mother", "grandmother"]
  expect add(edit made, :parent, "Gran", "Me") fails Refusal.own_ancestor
  expect add(edit made, :child, "Gran", "Mom") fails Refusal.already_linked
  expect add(edit made, :partner, "Me", "Me") fails Refusal.same_person
}

type Someone = Int where 1 <= it <= 15

test "a newcomer gets just the links that were ticked, and nothing else changes" (
  seed: Int,
  kind: Kind,
  person: Someone,
  more_partners: List<Someone>,
  unticked: List<Someone>,
  is_adoptive: Bool,
) {
  var before = samples.grown(seed)
  for partner in more_partners {
    _ = before.add_couple(person, partner) catch _ {}
  }

  var attachments = required(kind, person)
  for (offer, _) in suggested(before.tree, kind, person) {
    if not unticked.any(id => id == offer.person) { attachments.push(offer) }
  }

  addition = Addition { name: "New", gender: :male, attachments, is_adoptive }
  if attachments.count(each => each.way == :parent) > 4 {
    expect added(before, addition) fails Refusal.too_many_parents
    return
  }

  after = added(before, addition)

  expect after.ids() == before.ids() + [16]
  hops = trace.hops_from(after.tree, 16)
  expect Set.of(hops.map(hop => Attachment { way: hop.way, person: hop.to })) == Set.of(attachments)
  expect hops.filter_map(hop => hop.link()).all(link => after.is_adoptive(link) == is_adoptive)
  for id in before.ids() {
    expect trace.hops_from(after.tree, id).filter(hop => hop.to != 16)
      == trace.hops_from(before.tree, id)
  }
}
