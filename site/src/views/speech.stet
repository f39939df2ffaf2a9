import ../words/speeches { Speech }

// Each new speech takes the focus, so a screen reader says it and Tab goes on to the reply.
// `opinion` is the rival's, which is read out with it.
pub view GhostSays(speech: Speech, opinion: Text?) {
  <div class="speech {speech.mood.name}" key={speech.charge} tabindex="-1" autofocus>
    <span class="sr-only">"The ghost says: "</span>
    <p class="charge">{speech.charge}</p>
    <p class="remark">{speech.remark}</p>
    if opinion is some(words) {
      <p class="opinion"><strong>"Your rival: "</strong>{words}</p>
    }
  </div>
}
