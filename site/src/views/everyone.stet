// The screen that lists what everyone is to one person, to study or to print.
import icons { Icon }
import extra/data_table
import ../kinship/family { Family }
import ../kinship/relatives
import ../kinship/tree { Id }
import ../state/families
import ../state/sitting
import ./person_select { PersonSelect }

table Narrowing | label: Str             | when_empty: Str {
  everyone      | "Everyone"             | "There’s nobody else in the family yet."
  coming        | "Those coming"         | "Nobody else is coming."
  unknown       | "Guests not yet known" | "There’s no guest left to learn."
}

// `owner` is whoever's list it is. Who's `coming` is given apart from the `family`, so that saying
// so doesn't trace everyone again.
pub view Everyone(family: Family, coming: Set<Id>, owner: Id, on.choose: Id, on.look_up: Id) {
  var chosen = Narrowing.everyone

  // Only my own list has standings.
  live is_mine = owner == family.me
  live standings =
    Map.of(sitting.guest_list.guests, guest => (guest.id, sitting.my_roll.standing(guest)))
  live offered = Narrowing.all.filter(each => @is_mine or each != :unknown)
  live narrowing = if @offered.has(@chosen) { @chosen } else { Narrowing.everyone }
  live listed = relatives.of(family, owner)
  live shown = @listed.filter(relative => match @narrowing {
    :everyone => true
    :coming => coming.has(relative.id)
    :unknown => @standings.get(relative.id) is some(:not_asked | :learning)
  })

  live columns = [
    data_table.column("name", "Name"),
    data_table.column("relationship", "To {family.name(owner)}", cell_class: "wrap"),
    data_table.column("in_reverse", "{family.name(owner)} to them", cell_class: "wrap"),
    data_table.column("ancestors", "Shared ancestors", cell_class: "wrap"),
    data_table.column("coming", "Coming", sortable: false, width: 136, has_data: false),
    data_table.column("standing", "Standing", sortable: false, width: 104, has_data: false),
  ].filter(column => @is_mine or column.field != "standing")
  live table = data_table.table(@shown, relative => "{relative.id}", @columns, is_paged: false)

  // Someone who isn't coming leaves a narrowed list, so the focus goes to the row beside theirs.
  fn set_coming(id: Id, is_coming: Bool) {
    rows = @table.matching_rows().map(row => row.id).filter(each => each != family.me)
    families.change(own => own.set_coming(id, is_coming))
    if @narrowing != :everyone
        and rows.find(id) is some(at)
        and (rows.get(at + 1) else rows.get(at - 1)) is some(beside) {
      Window.focus("coming-{beside}")
    }
  }

  <section class="panel everyone">
    <header class="row">
      <h2>"What everyone is to"</h2>
      <PersonSelect
        label="Whose list"
        class="other"
        family={family}
        chosen={owner}
        on.choose={on.choose(value)}
      />
      <div class="row end tools">
        <data_table.Search table={@table}/>
        <button on.click={Window.print()}><Icon name={icons.printer}/>"Print"</button>
      </div>
    </header>
    <div class="chips tools" role="group" aria-label="Show">
      for each in @offered {
        <button aria-pressed={each == @narrowing} on.click={@chosen = each}>{each.label}</button>
      }
    </div>
    if @narrowing != :everyone { <p class="on-paper">{@narrowing.label}</p> }
    <data_table.Table table={@table} label="Relatives" empty={@narrowing.when_empty}>
      view cell(relative, field) {
        if field == "name" {
          <button
            class="link"
            aria-label="Look up {relative.name}"
            on.click={on.look_up(relative.id)}
          >
            {relative.name}
          </button>
        } else if field == "standing" {
          if @standings.get(relative.id) is some(standing) {
            <span
              class="badge"
              class.success={standing == :known}
              class.warning={standing == :learning}
            >
              {standing.label}
            </span>
          }
        } else if field == "coming" {
          <Attendance
            id={relative.id}
            name={relative.name}
            is_coming={coming.has(relative.id)}
            can_change={families.is_own and relative.id != family.me}
            on.set={set_coming(relative.id, value)}
          />
        } else {
          {@table.cell_text(relative, field)}
        }
      }
    </data_table.Table>
  </section>
}

view Attendance(id: Id, name: Str, is_coming: Bool, can_change: Bool, on.set: Bool) {
  <label class="attendance" class.muted={not is_coming}>
    if can_change {
      <input
        type="checkbox"
        id="coming-{id}"
        aria-label="{name} is coming"
        checked={is_coming}
        on.change={on.set(checked)}
      />
    }
    if is_coming { "coming" } else { "not coming" }
  </label>
}
