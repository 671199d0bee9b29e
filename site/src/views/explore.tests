import test_tabs { BrowserTab, css, open_tab }
import ../helpers { add, anns_family, flos_family, heading, open_file, open_with, select, settle }
import ../kinship/roster
import ../kinship/samples
import ./drill_steps { ladder_tags }

with test_tabs

test "a lookup gives the term, the ladder and the reverse" {
  tab = open_tab("/")
  tab.click("Look up")
  tab.type("Who", "Theo")
  tab.type("To whom", "Maya")
  expect tab.texts(css("h2")) == ["Theo is Maya’s uncle."]
  expect tab.texts(css(".reverse")) == ["Maya is Theo’s niece."]
  expect tab.texts(css(".ladder .name")) == ["Theo", "Maya", "Nora", "Sam", "June"]
  expect tab.texts(css(`.tree [data-part="shared"] .name`)) == ["Sam", "June"]
  expect tab.count(css(".tree .lit")) == 3
  tab.click("Ask in reverse")
  expect tab.texts(css("h2")) == ["Maya is Theo’s niece."]
}

test "each tag says what its person is, and can be picked" {
  tab = open_tab("/")
  tab.click("Look up")
  tab.type("To whom", "Maya")
  expect tab.texts(css(`[aria-label="Pick Tess"] .caption`)) == ["third cousin"]
  expect tab.texts(css(`[aria-label="Pick Zoe"] .caption`)) == ["first cousin", "+1"]
  tab.click("Pick Zoe")
  expect tab.texts(css(`.tree [data-part="shared"] .name`)) == ["Asha"]
  tab.click("second cousin")
  expect tab.texts(css("h2")) == ["Zoe is Maya’s second cousin."]
  expect tab.texts(css(`.tree [data-part="shared"] .name`)) == ["Walt", "Pearl"]
  tab.click("Pick Gail")
  expect tab.texts(css("h2")) == ["There’s no word for what Gail is to Maya."]
  tab.click("Pick Maya")
  expect tab.is_visible("Pick someone else in the tree, to see what they are to Maya.")
}

test "asking in reverse keeps to the way that was chosen" {
  tab = open_tab("/")
  tab.click("Look up")
  tab.type("Who", "Iris")
  tab.click("aunt by marriage")
  tab.click("Ask in reverse")
  expect tab.texts(css("h2")) == ["Maya is Iris’s niece by marriage."]
}

test "in any family, asking in reverse gives what the working said that it would" {
  family = samples.grown(each(0..8))
  subject = family.ids().max_by(id => ties.distinct(family.tree, id, 1).size) else 1
  tab = open_with(family)
  tab.click("Look up")
  tab.type("To whom", family.name(1))
  tab.type("Who", family.name(subject))
  for way in 1..=tab.count(css(".chips button")) {
    tab.click(css(".chips button:nth-of-type({way})"))
    for _ in 0..2 {
      promised = tab.texts(css(".reverse"))
      tab.click("Ask in reverse")
      expect tab.texts(css("h2")) == promised
    }
  }
}

fn look_up(tab: BrowserTab, subject: Str, other: Str) -> Text {
  tab.click("Look up")
  tab.type("To whom", other)
  tab.type("Who", subject)
  heading(tab)
}

test "a stepmother's picture leaves out the child's other parent" {
  tab = open_tab("/")
  expect look_up(tab, "Kim", "Finn") == "Kim is Finn’s stepmother."
  expect ladder_tags(tab) == ["Finn", "Kim", "Theo"]
}

const why_no_word = "By the links entered, they share no ancestor, and neither is the partner of one of the other’s relatives."

test "with no word for it, a lookup says who they are, and the tree's tag doesn't" {
  tab = open_tab("/")
  expect look_up(tab, "Gail", "Maya") == "There’s no word for what Gail is to Maya."
  expect tab.texts(css(".panel h2 ~ p"))
    == ["Gail is the mother of Finn, Maya’s first cousin.", why_no_word]
  expect tab.texts(css(`[aria-label="Pick Finn"] .caption`)) == ["first cousin"]
    and tab.texts(css(`[aria-label="Pick Gail"] .caption`)) == []
  tab.click("Pick Finn")
  expect heading(tab) == "Finn is Maya’s first cousin." and tab.count(css(".description")) == 0
}

test "with no go-between either, a lookup just says why there's no word" {
  tab = open_tab("/")
  expect look_up(tab, "Asha", "Gail") == "There’s no word for what Asha is to Gail."
  expect tab.texts(css(".panel h2 ~ p")) == [why_no_word]
}

test "the reason that there's no word doesn't deny that someone is an in-law's partner" {
  tab = open_tab("/")
  (subject, other) = each(("Dev", "Kim"), ("Sam", "Lena"))
  _ = look_up(tab, subject, other)
  expect tab.texts(css(".panel h2 ~ p")).last()
    == why_no_word.replace("relatives.", "relatives by descent.")
}

test "a description keeps apart two names that are written right to left" {
  tab = open_with(roster.read(flos_family.replace("Flo", "ليلى").replace("Ed", "عمر")))
  _ = look_up(tab, "Gia", "ليلى")
  expect tab.texts(css(".description"))
    == ["Gia is the mother of عمر,\u{200e} ليلى’s first cousin."]
}

test "asking in reverse goes through the same go-betweens, with the nearest first" {
  tab = open_tab("/")
  _ = look_up(tab, "Kim", "Dev")
  expect tab.texts(css(".description")) == [
    "Kim is the partner of Theo, Dev’s brother-in-law.",
    "Kim is the sister-in-law of Nora, Dev’s partner.",
  ]
  tab.click("Ask in reverse")
  expect tab.texts(css(".description")) == [
    "Dev is the partner of Nora, Kim’s sister-in-law.",
    "Dev is the brother-in-law of Theo, Kim’s partner.",
  ]
}

fn cys_terms(tab: BrowserTab) -> List<Text> {
  [look_up(tab, "Cy", "Di"), look_up(tab, "Cy", "Ed"), look_up(tab, "Ed", "Cy")]
}

test "in a saved family, one sibling's other parent makes them half, couple or not" {
  tab = open_with(roster.read(anns_family))
  halves: List<Text> = [
    "Cy is Di’s half-brother.",
    "Cy is Ed’s half-uncle.",
    "Ed is Cy’s half-nephew.",
  ]
  expect cys_terms(tab) == halves

  tab.click("My family")
  select(tab, "Bob")
  tab.click("Adoptive link with Cy")
  expect tab.count(css(".tree .adoptive")) == 1 and cys_terms(tab) == halves

  tab.click("My family")
  select(tab, "Bob")
  add(tab, "partner", "Ann", "she")
  expect tab.count(css(".tree .couple")) == 1 and cys_terms(tab) == halves

  tab.click("My family")
  select(tab, "Bob")
  tab.click("Remove Bob")
  expect cys_terms(tab) == ["Cy is Di’s brother.", "Cy is Ed’s uncle.", "Ed is Cy’s nephew."]
}

const double_cousins = `
  {"people": [
    {"name": "Al", "parents": ["Cy", "Di"]}, {"name": "Bo", "parents": ["Ed", "Flo"]},
    {"name": "Cy", "parents": ["Gus"]}, {"name": "Ed", "parents": ["Gus"]}, {"name": "Gus"},
    {"name": "Di", "parents": ["Hal"]}, {"name": "Flo", "parents": ["Hal"]}, {"name": "Hal"}
  ]}
  `

test "double cousins can be traced up either side" {
  tab = open_tab("/")
  tab.click("My family")
  open_file(tab, double_cousins)
  tab.click("Look up")
  expect tab.texts(css(".chips button"))
    == ["first cousin, through Gus", "first cousin, through Hal"]
  tab.click("first cousin, through Hal")
  expect tab.texts(css(".ladder .name")) == ["Bo", "Flo", "Al", "Di", "Hal"]
}

// Flo's parents are cousins, so she descends from Al along two lines.
const child_of_cousins = `
  {"me": "Flo", "people": [
    {"name": "Al"}, {"name": "Bo", "parents": ["Al"]}, {"name": "Cy", "parents": ["Al"]},
    {"name": "Di", "parents": ["Bo"]}, {"name": "Ed", "parents": ["Cy"]},
    {"name": "Flo", "parents": ["Di", "Ed"]}
  ]}
  `

test "two lines up to the same ancestor are told apart by who's on them" {
  tab = open_with(roster.read(child_of_cousins))
  tab.click("Look up")
  tab.type("Who", "Al")
  expect tab.texts(css(".chips button")) == [
    "great-grandparent, along Al, Bo, Di and Flo",
    "great-grandparent, along Al, Cy, Ed and Flo",
  ]
}

test "a way's long label fits a phone" {
  tab = open_with(roster.read(child_of_cousins.replace("Bo", "Bartholomew Lindqvist")))
  tab.resize(360, 740)
  tab.click("Look up")
  tab.type("Who", "Al")
  expect tab.count(css(".chips button")) == 2 and not tab.overflows_horizontally(css(".panel"))
}

test "a family whose people are related in a thousand ways doesn't freeze the page" {
  set_time_limit(60s)
  family = samples.village()
  expect ties.distinct(family.tree, 95, 96).size > 1000
  tab = open_with(family)
  tab.click("Look up")
  tab.type("To whom", family.name(96))
  tab.type("Who", family.name(95))
  expect tab.count(css(".chips button")) > 1000
}

test "an adoptive link is dotted on the ladder, and counts in full" {
  tab = open_tab("/")
  tab.click("Look up")
  tab.type("To whom", "Nora")
  tab.type("Who", "Iris")
  expect tab.texts(css("h2")) == ["Iris is Nora’s first cousin."]
  expect tab.count(css(".ladder .branch")) == 4 and tab.count(css(".ladder .adoptive")) == 1
}

// Cy has as many parents as anyone can, and shares just Ann with Di.
const four_parents = `
  {"people": [
    {"name": "Ann"}, {"name": "Bob"}, {"name": "Flo"}, {"name": "Gus"}, {"name": "Hal"},
    {"name": "Cy", "parents": ["Ann", "Bob"], "adoptive_parents": ["Flo", "Gus"]},
    {"name": "Di", "parents": ["Hal"], "adoptive_parents": ["Ann"]},
    {"name": "Ed", "parents": ["Di"]}
  ]}
  `

test "a half relationship's ladder has room for every other parent, by birth or adoption" {
  tab = open_with(roster.read(four_parents))
  expect look_up(tab, "Ed", "Cy") == "Ed is Cy’s half-niece/nephew."
  expect tab.texts(css(".ladder .name")) == ["Ed", "Di", "Cy", "Ann", "Hal", "Bob", "Flo", "Gus"]
  expect tab.count(css(".ladder .adoptive")) == 3 and tab.count(css(".tree .lit")) == 7
  (frame, tags) = (tab.bounding_box(css(".ladder")), tab.bounding_boxes(css(".ladder .backing")))
  for tag in tags {
    expect frame.x <= tag.x and tag.x + tag.width <= frame.x + frame.width
    expect tags.count(each => each.overlaps(tag)) == 1
  }
}

test "on a phone, the tree opens close up and follows whoever is looked up" {
  tab = open_tab("/")
  tab.resize(390, 800)
  tab.click("Look up")
  for name in ["Tess", "Finn"] {
    tab.type("Who", name)
    settle()
    tag = tab.bounding_box("Pick {name}")
    expect tag.width > 55.0 and 0.0 < tag.x < 390.0 - tag.width
  }
}

// Cy and Di share only Ann.
const half_uncle = `
  {"me": "Flo", "people": [
    {"name": "Ann"}, {"name": "Hal"}, {"name": "Bob"},
    {"name": "Cy", "gender": "male", "parents": ["Ann", "Hal"], "partners": ["Gia"]},
    {"name": "Di", "gender": "female", "parents": ["Ann", "Bob"]},
    {"name": "Flo", "gender": "female", "parents": ["Di"]},
    {"name": "Gia", "gender": "female"},
    {"name": "Ed", "gender": "male", "parents": ["Cy"], "partners": ["Jo"]},
    {"name": "Jo"}
  ]}
  `

test "the working and the ladder say so when a relative by marriage is counted through a half" {
  tab = open_with(roster.read(half_uncle))
  expect look_up(tab, "Gia", "Flo") == "Gia is Flo’s aunt by marriage."
  expect tab.texts(css(".working dd"))[2..4] == [
    "Cy is a half sibling of Flo’s mother Di, and so Flo’s half-uncle.",
    "Cy and Di share just one parent.",
  ]
  expect tab.texts(css(".ladder .note")) == ["half siblings", "half-niece"]
  expect look_up(tab, "Jo", "Flo") == "Jo is Flo’s first cousin by marriage."
  expect tab.texts(css(".working dd")).has("Cy and Di share just one parent.")
  expect tab.texts(css(".ladder .note")) == ["half siblings", "half first cousins"]
}
