// The screen for looking up any two people.
import icons { Icon }
import ../kinship/descriptions { Describer }
import ../kinship/family { Family }
import ../kinship/ties
import ../kinship/trace { Trace }
import ../kinship/tree { Id }
import ../kinship/ways
import ../kinship/working
import ./ladder_chart { LadderChart }
import ./person_select { PersonSelect }
import ./tree_chart { TreeChart }
import ./working_list { WorkingList }

pub view Explore(family: Family, subject: Id, other: Id, on.ask: (Id, Id)) {
  // Which of the ways is shown. Asking in reverse keeps it, since they come in the same order.
  var chosen = 0
  live found = ties.distinct(family.tree, subject, other)
  live labels = ways.labels_for(family, @found)
  live tie = copy @found.get(@chosen) else @found.first()
  live lit = @tie.map(each => trace.for_practice(family.tree, each)) else Trace { subject, other }
  live captions = family.captions(other)
  live describer = Describer(family)

  fn ask(new_subject: Id, new_other: Id) {
    @chosen = 0
    on.ask((new_subject, new_other))
  }

  <div class="screen">
    <section class="panel">
      <div class="lookup">
        "What is"
        <PersonSelect
          label="Who"
          class="subject"
          family={family}
          chosen={subject}
          on.choose={ask(value, other)}
        />
        "to"
        <PersonSelect
          label="To whom"
          class="other"
          family={family}
          chosen={other}
          on.choose={ask(subject, value)}
        />
        <button
          class="ghost icon"
          aria-label="Ask in reverse"
          data-tip="Ask in reverse"
          on.click={on.ask((other, subject))}
        >
          <Icon name={icons.arrow_left_right}/>
        </button>
      </div>
      if @found.size > 1 {
        <div class="chips" role="group" aria-label="Ways they’re related">
          for i, label in @labels key i {
            <button aria-pressed={@found.get(i) == @tie} on.click={@chosen = i}>{label}</button>
          }
        </div>
      }
      if @tie is some(tie) {
        <h2 role="status">{working.sentence(family, tie)}</h2>
        <LadderChart family={family} tie={tie} lines={@lit}/>
        <WorkingList family={family} tie={tie}/>
      } else if subject == other {
        <p role="status">
          "Pick someone else in the tree, to see what they are to {family.name(other)}."
        </p>
      } else {
        <h2 role="status">
          "There’s no word for what {family.name(subject)} is to {family.name(other)}."
        </h2>
        for description in @describer.describe(subject, other) key description.go_between() {
          <p class="description">{description.sentence(family)}</p>
        }
        <p>{working.why_no_term(family, subject, other)}</p>
      }
    </section>
    <section class="stage">
      <header>
        <p>"Each tag says what that person is to {family.name(other)}. Pick one to trace it."</p>
      </header>
      <TreeChart
        family={family}
        lit={@lit}
        captions={@captions}
        is_pickable={true}
        on.pick={ask(value, other)}
      />
    </section>
  </div>
}
