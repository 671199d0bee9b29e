// How many of my guests I know, and the roll call's controls.
import widgets/dialog
import ../kinship/family { Family }
import ../kinship/tree { Id }
import ../kinship/working
import ../state/families
import ../state/sitting

pub view Readiness() {
  <section class="panel readiness" aria-label="Guests">
    if families.current.me is some(me) {
      <Tally family={families.current} me={me}/>
    } else {
      <p class="tally">"Nobody is marked as you, so you have no guests yet."</p>
      <p class="muted">"In My family, pick your tag and press “This is me”."</p>
    }
  </section>
}

view Tally(family: Family, me: Id) {
  live guests = sitting.guest_list.guests
  live strangers = sitting.guest_list.strangers
  live known = sitting.my_roll.count_known(@guests)

  if @guests.is_empty() {
    <p class="tally">"You have no guests yet."</p>
    <p class="muted">"A guest is someone who’s coming and has a term to {family.name(me)}."</p>
  } else {
    <div role="status">
      <p class="tally">"You know {@known} of {@guests.size.with_noun("guest", "guests")}"</p>
      if sitting.my_roll.is_ready(@guests) { <p class="ready">"You’re ready for the reunion!"</p> }
    </div>
    <progress aria-label="Guests you know" value={@known} max={@guests.size}></progress>
  }
  if not @strangers.is_empty() {
    <p class="strangers muted">
      "Coming, but with no term to {family.name(me)}: {working.names(family, @strangers)}."
    </p>
  }
  <div class="row">
    <label>
      <input
        type="checkbox"
        role="switch"
        checked={sitting.is_calling_roll}
        on.change={sitting.set_calling_roll(checked)}
      />
      "Roll call"
    </label>
    <button class="small end" on.click={await start_again(family.name(me))}>
      "Start the roll call again"
    </button>
  </div>
}

fn start_again(name: Str) {
  detail = "{name}’s standings will be cleared, so every guest goes back to “not asked”. The score and the practice list stay."
  if await dialog.confirm(
    "Start the roll call again?",
    detail,
    "Clear my standings",
    is_destructive: true,
  ) {
    sitting.start_roll_again()
  }
}
