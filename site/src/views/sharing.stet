// Sending a finished night to a friend, and looking at one that a friend has sent.
import browser
import icons { Icon }
import router
import widgets/toasts
import ./disputing { DisputeButton }
import ./reckoning { Reckoning }
import ../copier { Copier }
import ../game
import ../rules/spelling

pub view ShareButton() {
  // The link is only shown if the browser won't copy it.
  var uncopied: Text? = none

  action copy_link() {
    skip if running

    link = "{window.origin}{router.url.cut('#').0.cut('?').0}?night={spelling.link(game.logbook)}"
    if await Copier.write(link) is :copied {
      toasts.show("Link copied. Let them argue.", kind: :success)
    } else {
      @uncopied = link
    }
  }

  <button on.click={copy_link()}><Icon name={icons.link}/>"Copy a link for a friend"</button>
  if @uncopied is some(link) {
    <label class="uncopied">
      "This browser wouldn't copy it, so here it is" <input readonly value={link}/>
    </label>
  }
}

// Looking at someone else's night never touches the one that's saved here.
pub view SharedNight(text: Str) {
  live night = spelling.read(text)?.night

  if @night is some(night) and night.stage is :over(_) {
    <p class="notice">
      "This is a friend's night at the switch, just as they saw it."
      if night.rival is not none {
        " So “your code” is theirs, and that's the one you can dispute."
      }
    </p>
    <Reckoning night={night}>
      <DisputeButton friend={night}/>
      <OwnGame/>
    </Reckoning>
  } else {
    <main class="lost">
      <h2>"This link has been run over"</h2>
      <p>"It doesn't describe a finished night. Ask your friend to copy it again."</p>
      <div class="actions"><OwnGame class="primary"/></div>
    </main>
  }
}

view OwnGame(...button) {<button ... on.click={router.push("?")}>"Take the lever yourself"</button>}
