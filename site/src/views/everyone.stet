// The screen that lists what everyone is to one person, to study or to print.
import fields
import icons { Icon }
import extra/data_table
import ../kinship/family { Family }
import ../kinship/ties
import ../kinship/tree { Id }
import ../kinship/working
import ../state/families
import ./person_select { PersonSelect }

data Guest { id: Id, name: Text, is_to_me: Text, in_reverse: Text, ancestors: Text }
Guest is fields.Fields

pub view Everyone(family: Family, me: Id, on.choose: Id, on.look_up: Id) {
  live guests = guests_of(family, me)
  live columns = [
    data_table.column("name", "Name"),
    data_table.column("is_to_me", "To {family.name(me)}", cell_class: "wrap"),
    data_table.column("in_reverse", "{family.name(me)} to them", cell_class: "wrap"),
    data_table.column("ancestors", "Shared ancestors", cell_class: "wrap"),
    data_table.column("coming", "Coming", sortable: false, has_data: false),
  ]
  live table = data_table.table(@guests, guest => "{guest.id}", @columns, is_paged: false)

  <section class="panel everyone">
    <header class="row">
      <h2>"What everyone is to"</h2>
      <PersonSelect
        label="Whose list"
        class="other"
        family={family}
        chosen={me}
        on.choose={on.choose(value)}
      />
      <div class="row end tools">
        <data_table.Search table={@table}/>
        <button on.click={Window.print()}><Icon name={icons.printer}/>"Print"</button>
      </div>
    </header>
    <data_table.Table
      table={@table}
      label="Relatives"
      empty="There’s nobody else in the family yet."
    >
      view cell(guest, field) {
        if field == "name" {
          <button class="link" aria-label="Look up {guest.name}" on.click={on.look_up(guest.id)}>
            {guest.name}
          </button>
        } else if field == "coming" {
          <Attendance id={guest.id} name={guest.name}/>
        } else {
          {@table.cell_text(guest, field)}
        }
      }
    </data_table.Table>
  </section>
}

view Attendance(id: Id, name: Str) {
  live is_coming = families.current.is_coming(id)

  <label class="attendance" class.muted={not @is_coming}>
    if families.is_own and id != families.current.me {
      <input
        type="checkbox"
        aria-label="{name} is coming"
        checked={@is_coming}
        on.change={families.change(own => own.set_coming(id, checked))}
      />
    }
    if @is_coming { "coming" } else { "not coming" }
  </label>
}

// Everyone else, with the closest relatives first.
fn guests_of(family: Family, me: Id) -> List<Guest> {
  others = family.ids().filter(id => id != me)
  others.sorted_by(id => distance(family, id, me)).map(id => guest(family, id, me))
}

fn distance(family: Family, person: Id, me: Id) -> (Int, Int, Bool) {
  closest = ties.distinct(family.tree, person, me).first() else return (Int.max_value(), 0, true)
  (closest.longer().steps(), closest.shorter().steps(), closest.is_by_marriage())
}

fn guest(family: Family, id: Id, me: Id) -> Guest {
  found = ties.distinct(family.tree, id, me)
  by_descent = found.filter(tie => not tie.is_by_marriage())
  Guest {
    id,
    name: family.name(id),
    is_to_me: if found.is_empty() { "no word for it" } else { family.words_for(id, me).join("; ") },
    in_reverse: family.words_for(me, id).join("; "),
    ancestors: by_descent
      .filter(tie => tie.shorter().steps() > 0)
      .map(tie => working.names(family, tie.shared_ancestors(family.tree)))
      .join("; "),
  }
}
