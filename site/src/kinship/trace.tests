import ./invented { id, lindqvists }

fn traced(subject: Str, other: Str) -> Trace {
  of(lindqvists.tree, ties.distinct(lindqvists.tree, id(subject), id(other))[0])
}

fn told(hops: [Hop]) -> List<Text> { hops.map(hop => "{hop.way.name} {lindqvists.name(hop.to)}") }

test "both people climb to their shared ancestors" {
  trace = traced("Rosa", "Ben")
  expect told(trace.subject_hops) == ["parent Carmen", "parent Hugo", "parent Alma"]
  expect told(trace.other_hops) == ["parent Nora", "parent June", "parent Pearl", "parent Otto"]
  expect trace.shared == [id("Alma"), id("Otto")]
  expect told(trace.up_to(4).other_hops) == ["parent Nora"] and trace.up_to(6).shared.is_empty()
}

test "a couple is a hop too" {
  expect told(traced("Kim", "Nora").hops()) == ["partner Theo", "parent Sam", "parent June"]
  expect told(traced("Omar", "Finn").hops()) == ["parent Kim", "parent Theo", "partner Kim"]
}

fn climb(subject: Str, other: Str) -> List<Text> {
  traced(subject, other).hops().map(hop => "{lindqvists.name(hop.from)}>{lindqvists.name(hop.to)}")
}

test "a climb ends with each other parent of two half siblings, and of nobody else" {
  expect climb("Finn", "Lucy") == ["Finn>Theo", "Lucy>Theo", "Finn>Gail", "Lucy>Kim"]
  expect climb("Lucy", "Finn") == ["Lucy>Theo", "Finn>Theo", "Lucy>Kim", "Finn>Gail"]
  expect climb("Omar", "Lucy") == ["Omar>Kim", "Lucy>Kim", "Lucy>Theo"]
  expect climb("Ben", "Maya") == ["Ben>Nora", "Maya>Dev"]
}

test "every hop of every trace was entered" {
  subject = each(1..=32)
  for other in lindqvists.ids() {
    for tie in ties.distinct(lindqvists.tree, subject, other) {
      hops = of(lindqvists.tree, tie).hops()
      expect hops.size > 0
      expect hops.all(hop => hop.holds(lindqvists.tree) and hop.reversed().holds(lindqvists.tree))
    }
  }
}
