// One case, from the moment it's presented until the player has answered for it.
import ./answer { Answer }
import ./choice { Choice }
import ../drawing/railway { end_x, start_x }
import ../drawing/scene { Scene }
import ../game
import ../rules/night { Case }

const run_ms = 1500.0

pub view Junction(case: Case) {
  // Where the player has set the points, which they can change until they let the cart go.
  var points = case.dilemma.heading
  var rolling_x: F64? = none

  live flattened = if game.night.stage is :explaining(_, track) { some(track) } else { none }
  live aim = @flattened else @points
  live cart_x = if @flattened is none { start_x } else { @rolling_x else end_x }

  // The choice counts at once, so nothing that interrupts the run can undo it.
  action release() {
    skip if running

    if not game.flatten(@points) or Window.matches_media("(prefers-reduced-motion: reduce)") {
      return
    }

    @rolling_x = start_x
    began = await Window.next_frame()
    loop {
      part = (await Window.next_frame() - began) / run_ms
      if part >= 1.0 { break }
      @rolling_x = start_x + (end_x - start_x) * part * (0.4 + 0.6 * part)
    }

    @rolling_x = none
  }

  <section class="junction">
    <Scene dilemma={case.dilemma} aim={@aim} cart_x={@cart_x} on.aim={@points = value}/>
    if @flattened is none or release.running {
      <Choice
        dilemma={case.dilemma}
        aim={@aim}
        is_rolling={release.running}
        on.aim={@points = value}
        on.release={release()}
      />
    } else {
      <Answer dilemma={case.dilemma} flattened={@aim}/>
    }
  </section>
}
