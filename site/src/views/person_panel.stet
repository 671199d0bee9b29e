// Edits one person, and their links.
import icons { Icon }
import widgets/toasts
import ../kinship/additions { Kind }
import ../kinship/family { Family, Person }
import ../kinship/trace { Hop }
import ../kinship/tree { Id }
import ../kinship/words { Gender }
import ../kinship/working
import ../state/families
import ./add_relative { AddRelative }
import ./gender_chips { GenderChips }

pub view PersonPanel(family: Family, person: Person, on.select: Id) {
  var adding: Kind? = none
  var refusals = 0

  // A message under the field would move the button that was clicked to leave it, so it's a toast.
  fn change(name: Str, gender: Gender) {
    families.change(own => own.change_person(person.id, name, gender)) catch bad {
      toasts.show(additions.explain_name(bad), kind: :error)
      @refusals += 1
    }
  }

  has_parent = not family.tree.parents(person.id).is_empty()

  <input
    class="name"
    aria-label="Name"
    key={@refusals}
    value={person.name}
    on.change={change(value, person.gender)}
  />
  <div class="row">
    <GenderChips chosen={person.gender} on.choose={change(person.name, value)}/>
    if family.me == person.id {
      <span class="badge primary end">"This is you"</span>
    } else {
      <button class="ghost end" on.click={families.change(own => own.set_me(person.id))}>
        "This is me"
      </button>
    }
  </div>
  <div class="adders">
    for kind in Kind.all {
      <button
        aria-label="Add a {kind.name}"
        disabled={kind == :sibling and not has_parent}
        on.click={@adding = kind}
      >
        <Icon name={icons.plus}/>
        {kind.name}
      </button>
    }
  </div>
  if not has_parent {
    <small class="muted">"Siblings hang from a parent, so add one of those first."</small>
  }
  <ul aria-label="Links" tabindex="-1">
    for hop in trace.hops_from(family.tree, person.id) key hop {
      <LinkRow family={family} hop={hop} on.select={on.select(hop.to)}/>
    }
  </ul>
  <div class="row">
    <button class="ghost danger" on.click={families.change(own => own.remove_person(person.id))}>
      <Icon name={icons.trash}/>
      "Remove {person.name}"
    </button>
  </div>
  if @adding is some(kind) {
    <AddRelative family={family} kind={kind} person={person.id} on.close={@adding = none}/>
  }
}

view LinkRow(family: Family, hop: Hop, on.select) {
  fn unlink() {
    families.change(own => if hop.link() is some(link) {
      own.remove_parent(link)
    } else {
      own.remove_couple(hop.from, hop.to)
    })
  }

  name = family.name(hop.to)

  <li>
    <span class="relative">
      <button class="link" on.click={on.select()}>{name}</button>
      " "
      <small class="muted">{working.noun(family, hop)}</small>
    </span>
    if hop.link() is some(link) {
      <label>
        <input
          type="checkbox"
          aria-label="Adoptive link with {name}"
          checked={family.is_adoptive(link)}
          on.change={families.change(own => own.set_adoptive(link, checked))}
        />
        "adoptive"
      </label>
    }
    <button
      class="ghost icon small"
      aria-label="Unlink {name}"
      data-tip="Unlink"
      on.click={unlink()}
    >
      <Icon name={icons.x}/>
    </button>
  </li>
}
