// One case, from the moment it's presented until the player has answered for it.
import ./answer { Answer }
import ./choice { Choice }
import ./codex { Codex, RivalCodex }
import ./picks { Picks }
import ./speech { GhostSays }
import ./wreckage { Wreckage }
import ../drawing/railway { end_x, impact_x, start_x }
import ../drawing/scene { Scene }
import ../game
import ../rules/case { Case }
import ../rules/features
import ../sound
import ../words/rivalry
import ../words/speeches

pub view Junction(case: Case) {
  var picks = Picks.untouched(game.night, case)
  var rolling_x: F64? = none

  live flattened = if game.night.stage is :explaining(_, track) { some(track) } else { none }
  live aim = @flattened else @picks.points
  live cart_x = if @flattened is none { start_x } else { @rolling_x else end_x }
  live has_crashed = @flattened is not none and not release.running
  live earlier = case.earlier(game.night.history.rounds)

  live speech = if @has_crashed {
    speeches.after_crash(game.night, case.dilemma, @aim)
  } else {
    speeches.before_choice(game.night, case)
  }

  live opinion = if @has_crashed and game.night.rival is some(opponent) {
    some(rivalry.opinion(opponent, case.dilemma, @aim))
  } else {
    none
  }

  // With a runaway, the ghost doesn't point at the code until it's too late.
  live cited = if @has_crashed or not case.is_runaway() {
    game.night.code.verdict(case.dilemma)?.citation
  } else {
    none
  }

  // On a small screen, the last answer was given with the picture scrolled away.
  task show_from_top { Window.scroll("html", 0, 0) }

  // This alone starts the picks over. It goes by the whole save, since another night may have this
  // very case.
  task start_picks_over {
    restart on game.save_text

    @picks = Picks.untouched(game.night, case)
  }

  // The choice counts at once, so nothing that interrupts the run can undo it.
  action release() {
    skip if running

    game.play(:flatten(@picks.points))
    sound.warm_up()
    Window.scroll_into_view("scene")
    is_animated = not Window.matches_media("(prefers-reduced-motion: reduce)")
    if is_animated { await roll(start_x, impact_x, 900.0) }
    sound.crash(case.dilemma.load(@aim).thing)
    if is_animated { await roll(impact_x, end_x, 700.0) }
    @rolling_x = none
  }

  fn roll(from: F64, to: F64, milliseconds: F64) {
    @rolling_x = from
    began = await Window.next_frame()
    var part = 0.0
    while part < 1.0 {
      part = min((await Window.next_frame() - began) / milliseconds, 1.0)
      @rolling_x = from + (to - from) * part
    }
  }

  <main class="workings">
    <section class="junction" aria-label="Case {game.night.history.rounds.size + 1}">
      <Scene
        dilemma={case.dilemma}
        changes={features.changes(@earlier, case.dilemma)}
        mood={@speech.mood}
        aim={@aim}
        cart_x={@cart_x}
        on.aim={@picks.points = value}
      />
      <GhostSays speech={@speech} opinion={@opinion}/>
      if @has_crashed {
        // The key only takes the focus off a button that was meant for the night as it was.
        <Answer key={game.save_text} dilemma={case.dilemma} flattened={@aim} picks={edit @picks}/>
      } else {
        <Choice
          dilemma={case.dilemma}
          earlier={@earlier}
          aim={@aim}
          is_rolling={release.running}
          on.aim={@picks.points = value}
          on.release={release()}
        />
      }
    </section>
    <aside>
      <Codex night={game.night} title="Your code" cited={@cited}/>
      if case.is_dispute() and game.night.rival is some(opponent) {
        <RivalCodex opponent={opponent} cited={opponent.code.verdict(case.dilemma)?.citation}/>
      }
      <Wreckage
        night={game.night}
        source={case.source()}
        critic={if case.is_dispute() { game.night.rival } else { none }}
      />
    </aside>
  </main>
}
