import widgets/dialog
import ./game
import ./views/junction { Junction }
import ./views/progress { Progress }
import ./views/reckoning { Reckoning }

view Page() {
  <div class="mine">
    <header class="masthead">
      <h1>"The Switchman's Principles"</h1>
      <Progress/>
    </header>
    if game.night.stage.case() is some(case) {
      <Junction key="{game.night.number}-{game.night.rounds.size}" case={case}/>
    } else {
      <Reckoning night={game.night}>
        <button class="primary" on.click={game.start_next_night()}>"Work another night"</button>
      </Reckoning>
    }
    <dialog.ConfirmDialog/>
  </div>
}
