// Decides where each person stands in the chart. Distances across are in columns, and each person
// takes up one.
import random
import ../kinship/tree { Id, Tree }
import ./generations { Rows }

const gap_between_households = 0.12
const gap_between_parts = 0.5
const sorting_rounds = 3
const settling_rounds = 6

// A large family gets fewer shuffles, since each takes longer. The budget is in people.
const most_shuffles = 10
const shuffle_budget = 400

pub data Place { column: F64, row: Int }
pub data Layout { places: Map<Id, Place> = Map(), columns: F64 = 0.0, rows: Int = 0 }

// People who stand side by side, as partners or as the parents of one child.
type Household = List<Id>
type Columns = Map<Id, F64>
type Pull = parents | children

pub fn Layout.place(self, person: Id) -> Place {
  @places.get(person) else panic("everyone in the family has a place")
}

pub fn of(tree: Tree, people: [Id]) -> Layout {
  var layout = Layout {}
  for rows in generations.of(tree, people) {
    columns = arrange(tree, rows)
    start = if layout.rows == 0 { 0.0 } else { layout.columns + gap_between_parts }
    shift = start - (columns.values().min() else 0.0)
    for row, members in rows {
      for person in members {
        column = column_of(person, columns) + shift
        layout.places[person] = Place { column, row }
        layout.columns = max(layout.columns, column + 1.0)
      }
    }

    layout.rows = max(layout.rows, rows.size)
  }

  layout
}

// The households of each row, in order, and where their people stand.
data Seating { rows: List<List<Household>>, columns: Columns = Map() }

// Keeps the order with the fewest crossed lines, and lets it settle. The order in which people were
// entered wins a tie, so the chart seldom jumps about as it grows.
fn arrange(tree: Tree, people: Rows) -> Columns {
  entered = people.map(row => households(tree, row))
  var tried = orders_from(tree, entered)

  // Sorting can get stuck, as when a great-aunt has to cross to the outside, and a shuffle frees
  // it.
  var rng = random.new(1)
  for _ in 0..min(most_shuffles, shuffle_budget / people.sum(row => row.size)) {
    tried.append(orders_from(tree, entered.map(row => rng.sample(row, row.size))))
  }

  crossings = tried.map(each => each.crossings(tree))
  var best =
    tried.swap_remove(crossings.find(crossings.min() else 0) else panic("one has the fewest"))
  for _ in 0..settling_rounds {
    for pull in Pull.all { best.sweep(tree, pull) }
  }

  best.columns
}

// Sweeps down and up the rows, sorting the households by their parents and then by their children,
// and returns each order on the way.
fn orders_from(tree: Tree, rows: [List<Household>]) -> List<Seating> {
  var seating = Seating { rows }
  for row in rows { pack(row, row.map(_ => 0.0), edit seating.columns) }
  var orders: List<Seating> = [copy seating]
  for _ in 0..sorting_rounds {
    for pull in Pull.all {
      seating.sweep(tree, pull, is_sorting: true)
      orders.push(copy seating)
    }
  }

  orders
}

fn Seating.sweep(edit self, tree: Tree, pull: Pull, is_sorting: Bool = false) {
  for i in 0..@rows.size {
    edit row = @rows[if pull == :parents { i } else { @rows.size - 1 - i }]
    if is_sorting {
      row.sort_with((a, b) => target(tree, a, pull, @columns) < target(tree, b, pull, @columns))
      for edit household in row { face_parents(tree, edit household, @columns) }
    }

    targets = row.map(household => target(tree, household, pull, @columns))
    pack(row, targets, edit @columns)
  }
}

fn Seating.crossings(self, tree: Tree) -> Int {
  @rows.sum(row => {
    lines = tree.links
      .filter(link => row.any(household => household.has(link.child)))
      .map(link => (column_of(link.parent, @columns), column_of(link.child, @columns)))
    lines.sum(one => lines.count(other => one.0 < other.0 and one.1 > other.1))
  })
}

// Where the middle of a household would like to be.
fn target(tree: Tree, household: [Id], pull: Pull, columns: Columns) -> F64 {
  parents = household.flat_map(person => tree.parents(person))
  children = household.flat_map(person => tree.children(person))
  pulling = if pull == :parents and not parents.is_empty() { parents } else { children }
  middle(if pulling.is_empty() { household } else { pulling }, columns)
}

// Turns a household round if that puts each end of it nearer to its own parents.
fn face_parents(tree: Tree, edit household: Household, columns: Columns) {
  above = household.map(person => tree.parents(person)).filter(parents => not parents.is_empty())
  if above.size >= 2 and middle(above[0], columns) > middle(above[above.size - 1], columns) {
    household.reverse()
  }
}

fn column_of(person: Id, columns: Columns) -> F64 {
  columns.get(person) else panic("every row is packed before any is pulled")
}

fn middle(people: [Id], columns: Columns) -> F64 {
  people.sum(person => column_of(person, columns)) / F64(people.size)
}

// Splits a row into households. Each is lined up from one end, so that someone who has two partners
// stands between them.
fn households(tree: Tree, row: [Id]) -> List<Household> {
  mates = Map.of(row, person => (person, mates_of(tree, person).filter(mate => row.has(mate))))
  var found = List<Household>(), placed = Set<Id>()
  for person in row.sorted_by(person => mates.get(person)?.size != 1) {
    var household = Household()
    gather(person, mates, edit household, edit placed)
    if not household.is_empty() { found.push(household) }
  }

  found.sorted_by(household => household.min() else 0)
}

fn mates_of(tree: Tree, person: Id) -> List<Id> {
  var mates = tree.partners(person)
  for parent in tree.children(person).flat_map(child => tree.parents(child)) {
    if parent != person and not mates.has(parent) { mates.push(parent) }
  }

  mates
}

fn gather(person: Id, mates: Map<Id, List<Id>>, edit household: Household, edit placed: Set<Id>) {
  if placed.has(person) { return }
  placed.add(person)
  household.push(person)
  for mate in mates.get(person) else [] { gather(mate, mates, edit household, edit placed) }
}

// Neighbors who have bumped into each other, and now move as one. `pull` adds up where each of them
// would put the start of the row.
data Huddle { count: Int, pull: F64 }

fn Huddle.start(self) -> F64 { @pull / F64(@count) }

// Puts each household as near to its target as it can be, in order and without overlapping.
fn pack(row: [Household], targets: [F64], edit columns: Columns) {
  var offsets = List<F64>(), huddles = List<Huddle>(), offset = 0.0
  for i, household in row {
    var huddle = Huddle { count: 1, pull: targets[i] - F64(household.size - 1) / 2.0 - offset }
    while huddles.last() is some(last) and last.start() > huddle.start() {
      huddle = Huddle { count: huddle.count + last.count, pull: huddle.pull + last.pull }
      _ = huddles.pop()
    }

    huddles.push(huddle)
    offsets.push(offset)
    offset += F64(household.size) + gap_between_households
  }

  starts = huddles.flat_map(huddle => List.filled(huddle.count, huddle.start()))
  for i, household in row {
    for seat, person in household { columns[person] = starts[i] + offsets[i] + F64(seat) }
  }
}
