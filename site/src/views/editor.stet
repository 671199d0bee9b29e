// The screen for entering one's own family.
import icons { Icon }
import ../kinship/additions
import ../kinship/trace { Trace }
import ../kinship/tree { Id }
import ../kinship/words { Gender }
import ../state/families
import ./family_file { FileButtons }
import ./gender_chips { GenderChips }
import ./person_panel { PersonPanel }
import ./tree_chart { TreeChart }

pub view Editor() {
  var picked: Id? = none
  live family = families.own
  live selected = if @picked is some(id) and @family.has(id) {
    some(id)
  } else {
    @family.me else @family.ids().first()
  }

  <div class="screen">
    if @selected is some(id) {
      <section class="panel" key={id}>
        <PersonPanel family={@family} person={@family.person(id)} on.select={@picked = value}/>
      </section>
    } else {
      <Welcome/>
    }
    <section class="stage">
      <header><Toolbar/></header>
      if @selected is some(id) {
        <TreeChart
          family={@family}
          lit={Trace { subject: id, other: id }}
          captions={@family.captions(@family.me else id)}
          is_pickable={true}
          on.pick={@picked = value}
        />
      } else {
        <p class="empty">"Your tree will grow here."</p>
      }
    </section>
  </div>
}

view Toolbar() {
  <p>
    if families.has_own { "Pick a tag to add that person’s relatives." }
  </p>
  <div class="row" style.gap="0.25rem">
    <FileButtons/>
    <button
      class="ghost icon"
      aria-label="Undo"
      data-tip="Undo"
      disabled={not families.can_undo}
      on.click={families.step_back()}
    >
      <Icon name={icons.undo_2}/>
    </button>
    <button
      class="ghost icon"
      aria-label="Redo"
      data-tip="Redo"
      disabled={not families.can_redo}
      on.click={families.step_forward()}
    >
      <Icon name={icons.redo_2}/>
    </button>
  </div>
}

view Welcome() {
  var name = ""
  var gender = Gender.neutral
  var problem: Text? = none

  fn start() {
    (typed, chosen) = (copy @name, @gender)
    families.change(own => _ = own.add_person(typed, chosen)) catch bad {
      @problem = additions.explain_name(bad)
    }
  }

  <form class="panel" on.submit={start()}>
    <h2>"Start with yourself"</h2>
    <p>
      "Then add parents and couples, and the page works out what everyone is to you. It all stays in this browser."
    </p>
    <label>"Your name" <input value={edit @name} on.input={@problem = none}/></label>
    <GenderChips chosen={@gender} on.choose={@gender = value}/>
    if @problem is some(message) { <p class="alert danger" role="alert">{message}</p> }
    <div class="row"><button class="primary">"Start my family"</button></div>
  </form>
}
