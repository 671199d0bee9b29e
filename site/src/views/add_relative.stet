// The dialog for adding a parent, a partner, a child or a sibling.
import unicode
import widgets/combobox
import widgets/dialog
import ../kinship/additions { Addition, Attachment, Kind }
import ../kinship/family { BadName, Family }
import ../kinship/tree { Id, Refusal }
import ../kinship/words { Gender }
import ../state/families
import ./gender_chips { GenderChips }

pub view AddRelative(family: Family, kind: Kind, person: Id, on.close) {
  var name = ""
  var gender = Gender.neutral
  var is_adoptive = false
  var flipped = List<Attachment>()
  var problem: Text? = none

  // Each offer starts as it's suggested, and `flipped` has those that were changed from that.
  live offers = additions.suggested(family.tree, kind, person)
    .map(((offer, is_likely)) => (offer, is_likely != @flipped.has(offer)))
  live attachments =
    additions.required(kind, person) + @offers.filter(each => each.1).map(each => each.0)
  live existing = family.named(@name)
  live matches = family.people
    .filter(each => each.id != person and begins_with(each.name, @name))
    .map(each => each.name)

  fn flip(offer: Attachment) {
    if @flipped.has(offer) {
      @flipped.retain(other => other != offer)
    } else {
      @flipped.push(offer)
    }
  }

  fn submit() {
    if @attachments.is_empty() {
      @problem = "Siblings share a parent, so tick at least one."
      return
    }

    addition = Addition {
      name: @name,
      gender: @gender,
      attachments: @attachments,
      is_adoptive: @is_adoptive,
    }

    families.change(own => own = additions.added(own, addition)) catch failure {
      @problem = match failure {
        BadName(bad) => additions.explain_name(bad)
        Refusal(refusal) => additions.explain_refusal(refusal)
      }

      return
    }

    on.close()
  }

  title = "Add {family.name(person)}’s {kind.name}"

  <dialog.Dialog aria-label={title} on.close={on.close()}>
    <form on.submit={submit()} on.input={@problem = none}>
      <h2>{title}</h2>
      <label>
        "Their name"
        <combobox.Combobox
          text={@name}
          options={@matches}
          no_options=""
          autofocus
          on.input={@name = value}
          on.pick={@name = value}
        >
          view row(option) { {option} }
        </combobox.Combobox>
      </label>
      if @existing is some(id) {
        <p class="alert">
          "{family.name(id)} is in the family already, and will be linked. For a different {family.name(id)}, add a last name or a nickname."
        </p>
      } else {
        <GenderChips chosen={@gender} on.choose={@gender = value}/>
      }
      for (offer, is_ticked) in @offers key offer {
        <label>
          <input type="checkbox" checked={is_ticked} on.change={flip(offer)}/>
          "{family.name(offer.person)}’s {offer.way.reversed().name}"
        </label>
      }
      if @attachments.any(each => each.way != :partner) {
        <label><input type="checkbox" checked={edit @is_adoptive}/>"By adoption"</label>
      }
      if @problem is some(message) { <p class="alert danger" role="alert">{message}</p> }
      <footer>
        <button type="button" on.click={on.close()}>"Cancel"</button>
        <button class="primary">
          if @existing is none { "Add" } else { "Link" }
        </button>
      </footer>
    </form>
  </dialog.Dialog>
}

// The list of names covers the rest of the form, so it opens only for a likely match.
fn begins_with(name: Str, typed: Str) -> Bool {
  not typed.is_blank() and unicode.name_key(name).starts_with(unicode.name_key(typed))
}
