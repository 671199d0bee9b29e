// The dialog for adding a parent, a partner, a child or a sibling.
import unicode
import widgets/combobox
import widgets/dialog
import widgets/floating { Placement }
import ../kinship/additions { Addition, Attachment, Kind }
import ../kinship/family { BadName, Family }
import ../kinship/tree { Id, Refusal }
import ../kinship/words { Gender }
import ../state/families
import ./gender_chips { GenderChips }

pub view AddRelative(family: Family, kind: Kind, person: Id, on.close) {
  var name = ""
  var gender = Gender.neutral
  var is_adoptive = false
  var flipped = List<Attachment>()
  var problem: Text? = none

  // Each offer starts as it's suggested, and `flipped` has those that were changed from that.
  live offers = additions.suggested(family.tree, kind, person)
    .map(((offer, is_likely)) => (offer, is_likely != @flipped.has(offer)))
  live attachments =
    additions.required(kind, person) + @offers.filter(each => each.1).map(each => each.0)
  live existing = family.named(@name)
  live matches = family.people
    .filter(each => each.id != person and begins_with(each.name, @name))
    .map(each => each.name)

  fn flip(offer: Attachment) {
    if @flipped.has(offer) {
      @flipped.retain(other => other != offer)
    } else {
      @flipped.push(offer)
    }
  }

  fn submit() {
    if @attachments.is_empty() {
      @problem = "Siblings share a parent, so tick at least one."
      return
    }

    addition = Addition {
      name: @name,
      gender: @gender,
      attachments: @attachments,
      is_adoptive: @is_adoptive,
    }

    families.change(own => own = additions.added(own, addition)) catch failure {
      @problem = match failure {
        BadName(bad) => additions.explain_name(bad)
        Refusal(refusal) => additions.explain_refusal(refusal)
      }

      return
    }

    on.close()
  }

  title = "Add {family.name(person)}’s {kind.name}"

  <dialog.Dialog aria-label={title} on.close={on.close()}>
    <form on.submit={submit()} on.input={@problem = none}>
      <h2>{title}</h2>
      <NameField name={edit @name} matches={@matches} taken={@existing.map(id => family.name(id))}/>
      if @existing is none {
        <GenderChips chosen={@gender} on.choose={@gender = value}/>
      }
      for (offer, is_ticked) in @offers key offer {
        <label>
          <input type="checkbox" checked={is_ticked} on.change={flip(offer)}/>
          "{family.name(offer.person)}’s {offer.way.reversed().name}"
        </label>
      }
      if @attachments.any(each => each.way != :partner) {
        <label><input type="checkbox" checked={edit @is_adoptive}/>"By adoption"</label>
      }
      if @problem is some(message) { <p class="alert danger" role="alert">{message}</p> }
      <footer>
        <button type="button" on.click={on.close()}>"Cancel"</button>
        <button class="primary">
          if @existing is none { "Add" } else { "Link" }
        </button>
      </footer>
    </form>
  </dialog.Dialog>
}

// The suggestions float beside the field and its warning together, so they cover neither. A plain
// Combobox would hang them off the field alone.
view NameField(edit name: Text, matches: [Text], taken: Text?) {
  live list = combobox.choices(matches, on.pick: @name = value)

  <div id="name-field" class="stack">
    <label>
      "Their name"
      <input
        type="text"
        role="combobox"
        autocomplete="off"
        autofocus
        aria-autocomplete="list"
        aria-expanded={@list.is_showing}
        aria-controls={@list.id}
        aria-activedescendant={@list.active_id}
        value={edit @name}
        on.input={@list.start_over()}
        on.keydown={_ = @list.press(event)}
        on.click={@list.open()}
        on.blur={@list.close()}
      />
    </label>
    if taken is some(namesake) {
      <p class="alert">
        "{namesake} is in the family already, and will be linked. For a different {namesake}, add a last name or a nickname."
      </p>
    }
  </div>

  // Below the warning, they'd cover the links that are about to be made. An open list keeps its
  // side, so it starts over when the warning comes or goes.
  <combobox.Listbox
    key={taken is none}
    list={@list}
    anchor={:element("#name-field")}
    placement={Placement { side: if taken is none { :bottom } else { :top } }}
  >
    view row(option) { {option} }
  </combobox.Listbox>
}

// The list of names covers the rest of the form, so it opens only for a likely match.
fn begins_with(name: Str, typed: Str) -> Bool {
  not typed.is_blank() and unicode.name_key(name).starts_with(unicode.name_key(typed))
}
