import ./game
import ./views/codex { Codex }
import ./views/junction { Junction }

view Page() {
  <div class="mine">
    <header class="masthead"><h1>"The Switchman's Principles"</h1></header>
    <main class="workings">
      if game.night.stage.case() is some(case) {
        <Junction key={game.night.rounds.size} case={case}/>
      }
      <aside><Codex night={game.night} title="Your code"/></aside>
    </main>
  </div>
}
