// The words and controls of the exercise that's up.
import ../drill/advice
import ../drill/round { Round }
import ../drill/session { Quiz }
import ../kinship/family { Family }
import ../kinship/working
import ../state/sitting
import ./answer_form { AnswerForm }
import ./verdict { Finding, NextButtons, RightVerdict, TracedVerdict }

pub view RoundPanel(family: Family, played: Round) {
  match played.stage {
    :asking => {
      <h2 class="question" tabindex="-1" autofocus><Question family={family} played={played}/></h2>
      <AnswerForm
        family={family}
        subject={played.subject}
        other={played.other}
        give_up="I’m not sure"
        on.answer={sitting.play(:name(value))}
      />
    }
    :climbing => <Climb family={family} played={played} key={played.climbed}/>
    :counting => {
      <LastHop family={family} played={played}/>
      <h2 tabindex="-1" autofocus>
        "Now count the steps. " <Question family={family} played={played}/>
      </h2>
      <AnswerForm
        family={family}
        subject={played.subject}
        other={played.other}
        give_up="Show me"
        on.answer={sitting.play(:name(value))}
      />
    }
    :right => <RightVerdict family={family} played={played}/>
    :traced => <TracedVerdict family={family} played={played}/>
  }
}

view Question(family: Family, played: Round) {
  "What is "
  <span class="subject">{family.name(played.subject)}</span>
  " to "
  <span class="other">{family.name(played.other)}</span>
  "?"
}

view Climb(family: Family, played: Round) {
  hop = played.hop() else return

  if played.climbed > 0 {
    <LastHop family={family} played={played}/>
  } else if played.first_answer is none {
    <p>"Let’s trace it. Climb up from each of them, a link at a time."</p>
  } else {
    <Finding is_good={false}>
      "Not quite. Let’s climb up from each of them, and find the step that slipped."
    </Finding>
  }
  <LinkQuestion
    family={family}
    sought={advice.sought_in_climb(family, hop, played.hops[..played.climbed])}
  />
}

view LastHop(family: Family, played: Round) {
  hop = played.hops.get(played.climbed - 1) else return
  is_good = not played.forgotten.has(hop)

  <Finding is_good={is_good}>
    if is_good { "Yes. " } else { "Here’s one to learn. " }
    {working.fact(family, hop)}
  </Finding>
}

view LinkQuestion(family: Family, sought: Str) {
  <h2 tabindex="-1" autofocus>"Which of these is {sought}?"</h2>
  <div class="names">
    for person in sitting.current.choices {
      <button on.click={sitting.play(:pick(person))}>{family.name(person)}</button>
    }
  </div>
  <div class="row">
    <button on.click={sitting.play(:pick(none))}>"I don’t remember"</button>
  </div>
}

pub view QuizPanel(family: Family, quiz: Quiz) {
  if quiz.was_right is some(is_right) {
    <h2>
      if is_right { "That’s the link" } else { "Not yet" }
    </h2>
    <Finding is_good={is_right}>{working.fact(family, quiz.hop)}</Finding>
    <NextButtons/>
  } else {
    <LinkQuestion family={family} sought={advice.sought(family, quiz.hop)}/>
  }
}
