// The drill's screen.
import ../drill/progress { Focus }
import ../state/sitting
import ./drill_stage { QuizStage, RoundStage }
import ./exercise { QuizPanel, RoundPanel }
import ./readiness { Readiness }
import ./scoreboard { Scoreboard }

pub view DrillScreen(on.edit_family, on.choose_guests) {
  live family = sitting.current.family

  <div class="screen drill">
    <section class="panel exercise" key={sitting.current.number}>
      if sitting.current.focus is some(focus) { <p class="purpose">{purpose(focus)}</p> }
      if sitting.current.is_roll_call { <p class="purpose">"Roll call"</p> }
      match sitting.current.exercise {
        :relation(played) => <RoundPanel family={@family} played={played}/>
        :link(quiz) => <QuizPanel family={@family} quiz={quiz}/>
        :nothing if not (@family.tree.links.is_empty() and @family.tree.couples.is_empty()) => {
          <h2>"No two people who are coming are related"</h2>
          <p>"New questions are only about those who are coming."</p>
          <div class="row">
            <button class="primary" on.click={on.choose_guests()}>"Say who’s coming"</button>
          </div>
        }
        :nothing => {
          <h2>"There’s nobody to ask about yet"</h2>
          <p>"No two people who are coming are related. The drill starts once two are linked."</p>
          <div class="row">
            <button class="primary" on.click={on.edit_family()}>"Add relatives"</button>
          </div>
        }
      }
    </section>
    <section class="stage" key={sitting.current.number}>
      match sitting.current.exercise {
        :relation(played) => <RoundStage family={@family} played={played}/>
        :link(quiz) => <QuizStage family={@family} quiz={quiz}/>
        :nothing => {}
      }
    </section>
    <Readiness/>
    <Scoreboard family={@family}/>
  </div>
}

table purpose(focus: Focus) -> Str {
  :link(_)  => "Practice: a link that slipped"
  :shape(_) => "Practice: a shape that tripped you up"
}
