// The picture beside an exercise: the tree, the ladder, or just the name tags of those in question.
import ../drill/round { Round }
import ../drill/session { Quiz }
import ../kinship/family { Family }
import ../kinship/ties
import ../kinship/trace { Hop, Trace }
import ../state/families
import ../state/sitting
import ./ladder_chart { LadderChart }
import ./tree_chart { TreeChart }
import ./working_list { WorkingList }

// A family any larger than this can't be read when it's all in view.
const most_people_drawn = 40

type Picture = tree | ladder

pub view RoundStage(family: Family, played: Round) {
  var chosen: Picture? = none

  // The tree would answer each link, and the roll call. But nobody knows the invented family by
  // heart.
  live is_called = sitting.current.is_roll_call and played.stage == :asking
  live must_hide_tree = families.is_own and (played.stage == :climbing or @is_called)
  live can_show_tree = played.is_over() or not (sitting.hides_tree or @must_hide_tree)
  live usual: Picture = if played.stage is :asking | :climbing { :tree } else { :ladder }
  live picture: Picture = if @can_show_tree { @chosen else @usual } else { :ladder }
  live drawn = part_to_draw(
    family,
    ties.distinct(family.tree, played.subject, played.other)
      .flat_map(tie => trace.for_practice(family.tree, tie).hops()),
  )
  live lines = played.lines(family.tree)
  live known: Size = if played.is_over() { played.hops.size } else { played.climbed }

  <header>
    if played.stage == :asking or not @can_show_tree {
      <p>
        if @can_show_tree {
          if @drawn.people.size < family.people.size { "This is just their part of the tree. " }
          "A short bar joins a couple, and a dotted line is an adoption."
        } else {
          "From memory"
        }
      </p>
    } else {
      <div class="segmented" role="group" aria-label="Picture">
        <button aria-pressed={@picture == :ladder} on.click={@chosen = :ladder}>
          "Their lines"
        </button>
        <button aria-pressed={@picture == :tree} on.click={@chosen = :tree}>"The tree"</button>
      </div>
    }
    if not @must_hide_tree {
      <label>
        <input
          type="checkbox"
          role="switch"
          checked={sitting.hides_tree}
          on.change={sitting.set_hides_tree(checked)}
        />
        "Hide the tree"
      </label>
    }
  </header>
  if @picture == :tree {
    <TreeChart family={@drawn} lit={@lines.up_to(@known)}/>
  } else if played.stage == :asking {
    <NameTags subject={family.name(played.subject)} other={family.name(played.other)}/>
  } else {
    <div class="lines">
      <LadderChart
        family={family}
        tie={played.tie}
        lines={@lines}
        known={@known}
        has_labels={played.is_over()}
      />
      if played.is_over() { <WorkingList family={family} tie={played.tie}/> }
    </div>
  }
}

// A link is practiced from memory, so the tree shows only afterward.
pub view QuizStage(family: Family, quiz: Quiz) {
  hop = quiz.hop

  if quiz.was_right is none {
    <header><p>"From memory"</p></header>
    <NameTags subject={family.name(hop.from)} other="?"/>
  } else {
    <header><p>"Here it is in the tree."</p></header>
    <TreeChart
      family={part_to_draw(family, [hop])}
      lit={Trace { subject: hop.from, other: hop.to, subject_hops: [hop] }}
    />
  }
}

fn part_to_draw(family: Family, hops: [Hop]) -> Family {
  if family.people.size <= most_people_drawn { return family }
  family.around(hops.flat_map(hop => [hop.from, hop.to]))
}

view NameTags(subject: Str, other: Str) {
  <div class="name-tags" aria-hidden="true">
    <p class="subject"><b>"Hello"</b><small>"my name is"</small><span>{subject}</span></p>
    <p class="other"><b>"Hello"</b><small>"my name is"</small><span>{other}</span></p>
  </div>
}
