// The end of a night: a nickname, the finished code and the wreckage that shaped it.
import ./codex { Codex, RivalCodex }
import ./wreckage { Wreckage }
import ../drawing/heap { Heap }
import ../rules/hindsight
import ../rules/nickname { Nickname }
import ../rules/night { Night }
import ../words/record
import ../words/rivalry

// The children are the buttons for what to do next.
pub view Reckoning(night: Night, children: view()) {
  live tally = hindsight.tally(night.code, night.history.rounds)
  live nickname = record.name(Nickname.of(night))

  <main class="reckoning">
    <section class="verdict">
      <div>
        <p class="muted">"Dawn. From now on, the miners will speak of"</p>
        <h2 tabindex="-1" autofocus>"The {@nickname}"</h2>
        for remark in record.parting_words(night) {
          <p class="remark">"“{remark}”"</p>
        }
        <dl class="tally">
          <div><dt>"Things flattened"</dt><dd>"{@tally.things}"</dd></div>
          <div><dt>"Results accepted"</dt><dd>"{@tally.accepted}"</dd></div>
          <div><dt>"Exceptions"</dt><dd>"{@tally.exceptions}"</dd></div>
          <div><dt>"Lapses"</dt><dd>"{@tally.lapses}"</dd></div>
        </dl>
        if night.rival is some(opponent) {
          <div class="score">
            <p>{rivalry.condemnation(opponent, night.history.rounds)}</p>
            if night.hearing is not none { <p>{rivalry.firmness(night.history.rounds)}</p> }
          </div>
        }
        <div class="actions">children()</div>
      </div>
      <Heap
        rounds={night.history.rounds}
        mood={if @tally.condemned > 0 { :triumphant } else { :sulky }}
      />
    </section>
    <Codex night={night} title="The Code of the {@nickname}"/>
    if night.rival is some(opponent) { <RivalCodex opponent={opponent}/> }
    <Wreckage night={night} critic={night.rival}/>
  </main>
}
