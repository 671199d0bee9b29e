// The drill's screen.
import ../drill/progress { Focus }
import ../state/sitting
import ./drill_stage { QuizStage, RoundStage }
import ./exercise { QuizPanel, RoundPanel }
import ./scoreboard { Scoreboard }

pub view DrillScreen(on.edit_family) {
  live family = sitting.current.family

  <div class="screen drill">
    <section class="panel exercise" key={sitting.current.number}>
      if sitting.current.focus is some(focus) { <p class="purpose">{purpose(focus)}</p> }
      match sitting.current.exercise {
        :relation(played) => <RoundPanel family={@family} played={played}/>
        :link(quiz) => <QuizPanel family={@family} quiz={quiz}/>
        :nothing => {
          <h2>"There’s nobody to ask about yet"</h2>
          <p>"The drill starts once two people are linked."</p>
          <div class="row">
            <button class="primary" on.click={on.edit_family()}>"Add relatives"</button>
          </div>
        }
      }
    </section>
    <section class="stage" key={sitting.current.number}>
      match sitting.current.exercise {
        :relation(played) => <RoundStage family={@family} played={played}/>
        :link(quiz) => <QuizStage family={@family} quiz={quiz}/>
        :nothing => {}
      }
    </section>
    <Scoreboard family={@family}/>
  </div>
}

table purpose(focus: Focus) -> Str {
  :link(_)  => "Practice: a link that slipped"
  :shape(_) => "Practice: a shape that tripped you up"
}
