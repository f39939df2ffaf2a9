import icons { Icon }
import router
import site
import widgets/dialog
import widgets/toasts
import ./copier { BrowserCopier, Copier }
import ./game
import ./sound
import ./views/asking
import ./views/junction { Junction }
import ./views/progress { Progress }
import ./views/reckoning { Reckoning }
import ./views/sharing { ShareButton, SharedNight }

const config = site.Config { base: "./" }

with Copier = BrowserCopier {}

// There's no undo, so a night is only cut short or cleared away after a yes about that night.
claim before game.play(move) { move != :clock_off or asking.confirm returned true }
claim before game.start_next_night() { asking.confirm returned true }
claim before game.start_afresh(_, _) { asking.confirm returned true }

// Nor does a finished night spend its one rival on its own code without a yes.
claim before game.take_rival(opponent, _) {
  game.night.stage is not :over(_)
    or game.night.rival is not none
    or opponent.code != game.night.code
    or asking.confirm returned true
}

// The original procedure is only for hearings that were begun under it.
claim before game.play(move) { move != :begin_hearing(:original) }

view Page() {
  live shared = router.query("night")

  <div class="mine">
    <header class="masthead">
      <h1>"The Switchman's Principles"</h1>
      if @shared is none {
        <Progress/>
        <SoundButton/>
      }
    </header>
    if @shared is none and game.is_save_unreadable {
      <p class="notice" role="alert">
        "Your saved night couldn't be read, so here's the first night again. "
        "Playing will replace that save."
      </p>
    }
    if @shared is some(text) {
      <SharedNight text={text}/>
    } else if game.night.stage.case() is some(case) {
      // Each case starts at the top of the screen, with its cart at rest. Its number alone won't do
      // as a key, since a dispute may take that of the case that was clocked off from.
      <Junction key={(game.night.number, game.night.history.rounds.size, copy case)} case={case}/>
    } else {
      // A hearing that ends at once takes away its button, so the focus has to start over.
      <Reckoning key={game.night.hearing is none} night={game.night}>
        is_on_offer = game.night.is_hearing_on_offer()
        if is_on_offer {
          <button class="primary" on.click={game.play(:begin_hearing(:revised))}>
            "Begin the hearing"
          </button>
        }
        <button class.primary={not is_on_offer} on.click={start_over()}>
          "Work another night"
        </button>
        <ShareButton key={game.save_text}/>
      </Reckoning>
    }
    <dialog.ConfirmDialog/>
    <toasts.ToastList/>
  </div>
}

view SoundButton() {
  <button
    class="ghost"
    aria-pressed={if sound.is_on { "true" } else { "false" }}
    on.click={sound.toggle()}
  >
    <Icon name={if sound.is_on { icons.volume_2 } else { icons.volume_x }}/>
    "Sound"
  </button>
}

action start_over() {
  skip if running

  detail =
    "You'll start with a blank code and new runaways. To keep this night, copy its link first."
  if await asking.confirm("Clear the tracks?", detail: detail, accept: "Start the night") {
    game.start_next_night()
  }
}
