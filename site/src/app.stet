import ./drawing/scene { Scene }
import ./rules/night { Night }

var night = Night(0)

view Page() {
  <main>
    <h1>"The Switchman's Principles"</h1>
    if @night.stage.case() is some(case) { <Scene dilemma={case.dilemma}/> }
  </main>
}
