import ./game
import ./views/junction { Junction }

view Page() {
  <div class="mine">
    <header class="masthead"><h1>"The Switchman's Principles"</h1></header>
    if game.night.stage.case() is some(case) {
      <Junction key={game.night.rounds.size} case={case}/>
    }
  </div>
}
