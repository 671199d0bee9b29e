// Chooses one of a family's people.
import ../kinship/family { Family }
import ../kinship/tree { Id }

pub view PersonSelect(label: Str, family: Family, chosen: Id, on.choose: Id, ...select) {
  <select aria-label={label} value={chosen} on.change={on.choose(value)} ...>
    for person in family.people.sorted_by(person => person.name.lower_ascii()) {
      <option value={person.id}>{person.name}</option>
    }
  </select>
}
