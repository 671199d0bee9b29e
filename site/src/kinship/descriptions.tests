import ./invented { lindqvists }
import ./roster { Entry, Roster }

fn id_in(family: Family, name: Str) -> Id { family.named(name) else panic("they're in the family") }

fn said(family: Family, subject: Str, other: Str) -> List<Text> {
  of(family, id_in(family, subject), id_in(family, other)).map(each => each.words(family))
}

test "someone with no term is described through a go-between" {
  expect said(lindqvists, "Gail", "Maya") == ["mother of Finn, Maya’s first cousin"]
  expect said(lindqvists, "Maya", "Gail") == ["first cousin of Finn, Gail’s son"]
}

test "nobody is described who has a term, has no go-between, or is the other person" {
  expect said(lindqvists, "Finn", "Maya") == [] and said(lindqvists, "Kim", "Maya") == []
  expect said(lindqvists, "Asha", "Gail") == []
  expect said(lindqvists, "Maya", "Maya") == []
}

test "of go-betweens who are as near, the nearest to the other person is taken" {
  expect said(lindqvists, "Asha", "Kim") == ["mother-in-law of Nora, Kim’s sister-in-law"]
}

// Gia has two children with Flo's uncle.
fn with_cousins(elder: Str, younger: Str) -> Family {
  people = [
    Entry { name: "Ann" },
    Entry { name: "Cy", parents: ["Ann"] },
    Entry { name: "Di", parents: ["Ann"] },
    Entry { name: "Flo", parents: ["Di"] },
    Entry { name: "Gia" },
    Entry { name: elder, parents: ["Cy", "Gia"] },
    Entry { name: younger, parents: ["Cy", "Gia"] },
  ]

  Roster { people }.family()
}

test "the last tie goes by the alphabet, whatever the case, the accents or the order of entry" {
  (first, last) =
    each(("Abe", "Ed"), ("abe", "Ed"), ("Émile", "Zed"), ("Zoe", "Zoé"), ("Kid 2", "Kid 10"))
  for family in [with_cousins(first, last), with_cousins(last, first)] {
    expect said(family, "Gia", "Flo") == ["parent of {first}, Flo’s first cousin"]
  }
}

// Al's partner Zed is listed first as a cousin, and so is further off than Al's sibling Bo.
const married_cousins = `
  {"people": [
    {"name": "Gran"}, {"name": "Ma", "parents": ["Gran"]}, {"name": "Pa", "parents": ["Gran"]},
    {"name": "Al", "parents": ["Ma"], "partners": ["Zed"]}, {"name": "Zed", "parents": ["Pa", "Una"]},
    {"name": "Una"}, {"name": "Sy", "parents": ["Una"], "partners": ["Vi"]}, {"name": "Vi"},
    {"name": "Bo", "parents": ["Ma"], "partners": ["Ned"]}, {"name": "Ned", "parents": ["Vi"]}
  ]}
  `

test "a half is measured along the term that's listed first, though another is shorter" {
  expect said(roster.read(married_cousins), "Al", "Vi")[0] == "sibling of Bo, Vi’s child-in-law"
}
