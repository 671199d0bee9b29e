// The screen that lists what everyone is to one person, to study or to print.
import fields
import icons { Icon }
import extra/data_table
import ../kinship/descriptions { Describer, Description }
import ../kinship/family { Family }
import ../kinship/ties { Tie }
import ../kinship/tree { Id }
import ../kinship/working
import ../state/families
import ../state/sitting
import ./person_select { PersonSelect }

data Relative { id: Id, name: Text, is_to_me: Text, in_reverse: Text, ancestors: Text }
Relative is fields.Fields

table Narrowing | label: Str             | when_empty: Str {
  everyone      | "Everyone"             | "There’s nobody else in the family yet."
  coming        | "Those coming"         | "Nobody else is coming."
  unknown       | "Guests not yet known" | "There’s no guest left to learn."
}

// `family` doesn't say who's coming, so that a press on a row doesn't trace everyone again.
pub view Everyone(family: Family, me: Id, on.choose: Id, on.look_up: Id) {
  var chosen = Narrowing.everyone

  // Only my own list has standings.
  live is_mine = me == family.me
  live standings =
    Map.of(sitting.guest_list.guests, guest => (guest.id, sitting.my_roll.standing(guest)))
  live offered = Narrowing.all.filter(each => @is_mine or each != :unknown)
  live narrowing = if @offered.has(@chosen) { @chosen } else { Narrowing.everyone }
  live relatives = relatives_of(family, me)
  live shown = @relatives.filter(relative => match @narrowing {
    :everyone => true
    :coming => families.current.is_coming(relative.id)
    :unknown => @standings.get(relative.id) is some(:not_asked | :learning)
  })

  live columns = [
    data_table.column("name", "Name"),
    data_table.column("is_to_me", "To {family.name(me)}", cell_class: "wrap"),
    data_table.column("in_reverse", "{family.name(me)} to them", cell_class: "wrap"),
    data_table.column("ancestors", "Shared ancestors", cell_class: "wrap"),
    data_table.column("coming", "Coming", sortable: false, width: 136, has_data: false),
    data_table.column("standing", "Standing", sortable: false, width: 104, has_data: false),
  ].filter(column => @is_mine or column.field != "standing")
  live table = data_table.table(@shown, relative => "{relative.id}", @columns, is_paged: false)

  // Someone who isn't coming leaves a narrowed list, so the focus goes to the row beside theirs.
  fn set_coming(id: Id, is_coming: Bool) {
    rows = @table.matching_rows().map(row => row.id).filter(each => each != family.me)
    families.change(own => own.set_coming(id, is_coming))
    if @narrowing != :everyone
        and rows.find(id) is some(at)
        and (rows.get(at + 1) else rows.get(at - 1)) is some(beside) {
      Window.focus("coming-{beside}")
    }
  }

  <section class="panel everyone">
    <header class="row">
      <h2>"What everyone is to"</h2>
      <PersonSelect
        label="Whose list"
        class="other"
        family={family}
        chosen={me}
        on.choose={on.choose(value)}
      />
      <div class="row end tools">
        <data_table.Search table={@table}/>
        <button on.click={Window.print()}><Icon name={icons.printer}/>"Print"</button>
      </div>
    </header>
    <div class="chips tools" role="group" aria-label="Show">
      for each in @offered {
        <button aria-pressed={each == @narrowing} on.click={@chosen = each}>{each.label}</button>
      }
    </div>
    if @narrowing != :everyone { <p class="on-paper">{@narrowing.label}</p> }
    <data_table.Table table={@table} label="Relatives" empty={@narrowing.when_empty}>
      view cell(relative, field) {
        if field == "name" {
          <button
            class="link"
            aria-label="Look up {relative.name}"
            on.click={on.look_up(relative.id)}
          >
            {relative.name}
          </button>
        } else if field == "standing" {
          if @standings.get(relative.id) is some(standing) {
            <span
              class="badge"
              class.success={standing == :known}
              class.warning={standing == :learning}
            >
              {standing.label}
            </span>
          }
        } else if field == "coming" {
          <Attendance
            id={relative.id}
            name={relative.name}
            on.set={set_coming(relative.id, value)}
          />
        } else {
          {@table.cell_text(relative, field)}
        }
      }
    </data_table.Table>
  </section>
}

view Attendance(id: Id, name: Str, on.set: Bool) {
  live is_coming = families.current.is_coming(id)

  <label class="attendance" class.muted={not @is_coming}>
    if families.is_own and id != families.current.me {
      <input
        type="checkbox"
        id="coming-{id}"
        aria-label="{name} is coming"
        checked={@is_coming}
        on.change={on.set(checked)}
      />
    }
    if @is_coming { "coming" } else { "not coming" }
  </label>
}

// Everyone else, with the closest relatives first.
fn relatives_of(family: Family, me: Id) -> List<Relative> {
  describer = Describer(family)
  others = family.ids().filter(id => id != me).map(id => (id, ties.distinct(family.tree, id, me)))
  others
    .sorted_by(((_, found)) => distance(found))
    .map(((id, found)) => relative(family, describer, id, me, found))
}

fn distance(found: [Tie]) -> (Int, Int, Bool) {
  closest = found.first() else return (Int.max_value(), 0, true)
  (closest.longer().steps(), closest.shorter().steps(), closest.is_by_marriage())
}

fn relative(family: Family, describer: Describer, id: Id, me: Id, found: [Tie]) -> Relative {
  by_descent = found.filter(tie => not tie.is_by_marriage())
  (is_to_me, in_reverse) = if found.is_empty() {
    described(family, describer.describe(id, me))
  } else {
    reversed = found.map(tie => tie.reversed())
    (family.words_for_each(found).join("; "), family.words_for_each(reversed).join("; "))
  }

  Relative {
    id,
    name: family.name(id),
    is_to_me,
    in_reverse,
    ancestors: by_descent
      .filter(tie => tie.shorter().steps() > 0)
      .map(tie => working.names(family, tie.shared_ancestors(family.tree)))
      .join("; "),
  }
}

// What someone with no term is to me, and the reverse.
fn described(family: Family, found: [Description]) -> (Text, Text) {
  if found.is_empty() { return ("no word for it", "") }
  (
    found.map(each => each.words(family)).join("; "),
    descriptions.in_reverse(found).map(each => each.words(family)).join("; "),
  )
}
