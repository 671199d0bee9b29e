import ../kinship/invented { id, lindqvists }
import ../kinship/samples

fn pair_of(subject: Str, other: Str) -> Pair { Pair { subject: id(subject), other: id(other) } }

test "a fresh question is about the anchor, and isn't a recent one" {
  var rng = random.new(each(0..5)), recent = List<Pair>()
  for _ in 0..10 {
    pair = fresh(lindqvists, id("Maya"), recent, edit rng) else panic("Maya has relatives")
    expect pair.has(id("Maya")) and not is_recent(pair, recent)
    expect not lindqvists.words_for(pair.subject, pair.other).is_empty()
    recent.push(pair)
  }
}

test "in any family, there's a fresh question just when two who are coming are related" (
  seed: Int,
) {
  var family = samples.grown(seed), rng = random.new(seed)
  guests = rng.sample(family.ids(), rng.below(5))
  for person in family.ids() { family.set_coming(person, guests.has(person)) }
  coming = guests + [1]
  are_related = coming.any(one => coming.any(other => not family.words_for(one, other).is_empty()))
  asked = fresh(family, each(family.me, none), [], edit rng)
  expect (asked is not none) == are_related
  if asked is some(pair) { expect coming.has(pair.subject) and coming.has(pair.other) }
}

test "a shape is practiced on two other people" {
  var rng = random.new(each(0..10))
  term = Term { role: :cousin(2, 1) }
  pair =
    of_shape(lindqvists, term, pair_of("Rosa", "Ben"), [], edit rng) else panic("there are others")
  expect not pair.has(id("Rosa")) and not pair.has(id("Ben"))
  expect lindqvists.words_for(pair.subject, pair.other) == ["second cousin once removed"]
}

test "a shape that the family has only once is asked in reverse" {
  var rng = random.new(1)
  (step, origin) = (Term { role: :sibling, bond: :step }, pair_of("Finn", "Omar"))
  expect of_shape(lindqvists, step, origin, [origin], edit rng) == origin.reversed()
  expect of_shape(lindqvists, step, origin, [origin, origin.reversed()], edit rng) == origin
  expect not can_practice(lindqvists, :shape(Term { role: :cousin(4, 0) }))
}

test "every link has a question through it, and choices of which one is right" {
  var rng = random.new(2)
  for link in lindqvists.tree.links {
    hop = Hop { from: link.child, way: :parent, to: link.parent }
    pair = through(lindqvists, hop, [], edit rng)

    // Jo has one child and no other blood relative, so no longer way runs through them.
    if link.parent == id("Jo") {
      expect pair == Pair { subject: link.parent, other: link.child }
    } else {
      expect runs_through(lindqvists.tree, pair, hop)
    }

    for asked in [hop, hop.reversed()] {
      offered = choices(lindqvists, asked, edit rng)
      expect offered.size == 6
        and offered.filter(id => asked.is_met_by(lindqvists.tree, id)) == [asked.to]
    }
  }
}

test "any relationship that can be got wrong can be practiced" (
  links: List<samples.Drawn>,
  couples: List<samples.Drawn>,
) {
  made = samples.tangled(6, links, couples)
  for tie in ties.distinct(made.tree, 1, 2) {
    expect can_practice(made, progress.on_shape(tie.term(made.tree)))
  }
}
