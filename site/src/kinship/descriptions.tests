import ./finders { id_in }
import ./invented { lindqvists }
import ./roster { Entry, Roster }
import ./samples

fn said(family: Family, subject: Str, other: Str) -> List<Text> {
  found = Describer(family).describe(id_in(family, subject), id_in(family, other))
  found.map(each => each.words(family))
}

test "someone with no term is described through a go-between" {
  expect said(lindqvists, "Gail", "Maya") == ["mother of Finn, Maya’s first cousin"]
  expect said(lindqvists, "Maya", "Gail") == ["first cousin of Finn, Gail’s son"]
}

test "nobody is described who has a term, has no go-between, or is the other person" {
  expect said(lindqvists, "Finn", "Maya") == [] and said(lindqvists, "Kim", "Maya") == []
  expect said(lindqvists, "Asha", "Gail") == []
  expect said(lindqvists, "Maya", "Maya") == []
}

test "of go-betweens who are as near, the nearest to the other person is taken" {
  expect said(lindqvists, "Asha", "Kim") == ["mother-in-law of Nora, Kim’s sister-in-law"]
}

// Gia has two children with Flo's uncle.
fn with_cousins(elder: Str, younger: Str) -> Family {
  people = [
    Entry { name: "Ann" },
    Entry { name: "Cy", parents: ["Ann"] },
    Entry { name: "Di", parents: ["Ann"] },
    Entry { name: "Flo", parents: ["Di"] },
    Entry { name: "Gia" },
    Entry { name: elder, parents: ["Cy", "Gia"] },
    Entry { name: younger, parents: ["Cy", "Gia"] },
  ]

  Roster { people }.family()
}

test "the last tie goes by the alphabet, whatever the case, the accents or the order of entry" {
  (first, last) =
    each(("Abe", "Ed"), ("abe", "Ed"), ("Émile", "Zed"), ("Zoe", "Zoé"), ("Kid 2", "Kid 10"))
  for family in [with_cousins(first, last), with_cousins(last, first)] {
    expect said(family, "Gia", "Flo") == ["parent of {first}, Flo’s first cousin"]
  }
}

// Al's partner Zed is listed first as a cousin, and so is further off than Al's sibling Bo.
const married_cousins = `
  {"people": [
    {"name": "Gran"}, {"name": "Ma", "parents": ["Gran"]}, {"name": "Pa", "parents": ["Gran"]},
    {"name": "Al", "parents": ["Ma"], "partners": ["Zed"]}, {"name": "Zed", "parents": ["Pa", "Una"]},
    {"name": "Una"}, {"name": "Sy", "parents": ["Una"], "partners": ["Vi"]}, {"name": "Vi"},
    {"name": "Bo", "parents": ["Ma"], "partners": ["Ned"]}, {"name": "Ned", "parents": ["Vi"]}
  ]}
  `

test "a half is measured along the term that's listed first, though another is shorter" {
  expect said(roster.read(married_cousins), "Al", "Vi")[0] == "sibling of Bo, Vi’s child-in-law"
}

test "when the reverse picks another go-between, that one comes second" {
  expect said(lindqvists, "Kim", "Dev")
    == ["partner of Theo, Dev’s brother-in-law", "sister-in-law of Nora, Dev’s partner"]
  expect said(lindqvists, "Dev", "Kim")
    == ["partner of Nora, Kim’s sister-in-law", "brother-in-law of Theo, Kim’s partner"]
}

// A parent's own child is a lead too, having married into the same family as me.
test "in a list of 300, nobody else is traced before the best go-between" {
  family = samples.clan()
  (describer, me) = (Describer(family), id_in(family, "Partner 74"))
  var described = 0
  for id in family.ids() {
    best = describer.describe(id, me).first() else continue
    rank = (best.first.length(), best.second.length(), place_of(family.person(best.go_between())))
    in_vain = describer.leads(id, me).filter(lead => lead.at_best < rank)
    expect in_vain.all(lead => family.tree.is_parent(id, lead.id))
    described += 1
  }

  expect described > 130
}

// The rest of this file is a plain model of README.md's rules for descriptions. It tries everyone,
// takes each half from what the page lists first, and counts the links and couples from that term
// alone.
data Listed { word: Text, away: Int }

fn first_listed(family: Family, subject: Id, other: Id) -> Listed? {
  term = (try ties.distinct(family.tree, subject, other).first()).term(family.tree)
  (shorter, longer) = term.role.climbs()
  couples = if term.role == :partner or term.bond is :step | :in_law { 1 } else { 0 }
  Listed { word: family.words_for(subject, other)[0], away: shorter + longer + couples }
}

type Terms = Map<(Id, Id), Listed>

fn all_terms(family: Family) -> Terms {
  var terms = Terms()
  for one in family.ids() {
    for other in family.ids() {
      if first_listed(family, one, other) is some(listed) { terms[(one, other)] = listed }
    }
  }

  terms
}

fn plain_go_between(family: Family, terms: Terms, subject: Id, other: Id) -> Id? {
  if subject == other or terms.has((subject, other)) { return none }
  ranked = family.ids().filter_map(id => {
    (near, far) = (try terms.get((subject, id)), try terms.get((id, other)))
    (near.away, far.away, text_order.sort_key(family.name(id)), id)
  })

  ranked.min()?.3
}

fn check_against_the_model(family: Family) {
  (terms, describer) = (all_terms(family), Describer(family))
  for subject in family.ids() {
    for other in family.ids() {
      wanted = [(subject, other), (other, subject)].filter_map(
        ((from, to)) => plain_go_between(family, terms, from, to)
      )
      expected = Set.of(wanted).keys().filter_map(id => {
        (near, far) = (try terms.get((subject, id)), try terms.get((id, other)))
        "{near.word} of {family.name(id)}, {family.name(other)}’s {far.word}"
      })

      expect describer.describe(subject, other).map(each => each.words(family)) == expected
    }
  }
}

test "every pair of the invented family agrees with a plain model" {
  check_against_the_model(lindqvists)
}

test "so does every pair of any family" (seed: Int) { check_against_the_model(samples.grown(seed)) }
