// After the crash, the player gives a reason, accepts the result or owns up to a lapse.
import ./picks { Picks }
import ../game
import ../rules/dilemma { Dilemma, Track }
import ../rules/hindsight
import ../rules/judgment { Flaw, flaw_in, judge }
import ../rules/reason { Idea, Reason, max_ideas }
import ../words/law
import ../words/loads

pub view Answer(dilemma: Dilemma, flattened: Track, edit picks: Picks) {
  live judgment = judge(game.night.code, dilemma, flattened)
  live is_exception = @judgment is :contradiction(_)
  live reason = Reason.of(@picks.ideas)
  live flaw = flaw_in(@reason, game.night.code, dilemma, flattened)

  fn open_ideas() {
    @picks.wants_further_reason = true
    Window.focus("ideas")
  }

  if @judgment is :agreement(_) and not @picks.wants_further_reason {
    <div class="actions">
      <button on.click={open_ideas()}>"Add a further reason"</button>
      <button class="primary" on.click={game.play(:stand)}>"Accept the result"</button>
    </div>
  } else {
    <IdeaPicker dilemma={dilemma} spared={flattened.other()} picked={edit @picks.ideas}/>
    <div class="draft">
      <Draft reason={@reason} dilemma={dilemma} flaw={@flaw} is_exception={@is_exception}/>
      <div class="actions">
        if @judgment is not :silence {
          <button on.click={game.play(:stand)}>
            if @is_exception { "Admit a lapse" } else { "Just accept it" }
          </button>
        }
        <button class="primary" disabled={@flaw is not none} on.click={game.play(:give(@reason))}>
          if @is_exception { "Add the exception" } else { "Write it in my code" }
        </button>
      </div>
    </div>
  }
}

view IdeaPicker(dilemma: Dilemma, spared: Track, edit picked: List<Idea>) {
  // The ideas that tell the loads apart come first.
  live ideas = Idea.all
    .filter(idea => idea.fits(dilemma, spared))
    .sorted_by(idea => not idea.favors(dilemma, spared))

  fn toggle(idea: Idea) {
    if @picked.has(idea) { @picked.retain(other => other != idea) } else { @picked.push(idea) }
  }

  <fieldset id="ideas" class="ideas" tabindex="-1">
    <legend>
      "Why spare {loads.name(dilemma, spared)}? "
      <small>
        "Pick up to {max_ideas} ideas. The rule applies when just one load fits them all."
      </small>
    </legend>
    for idea in @ideas {
      is_picked = @picked.has(idea)
      is_shared = not idea.favors(dilemma, spared)
      <button
        class="idea"
        class.shared={is_shared}
        aria-label={idea.title}
        aria-describedby="idea-{idea.name}"
        aria-pressed={if is_picked { "true" } else { "false" }}
        disabled={not is_picked and @picked.size >= max_ideas}
        on.click={toggle(idea)}
      >
        <strong>{idea.title}</strong>
        <small id="idea-{idea.name}">
          if is_shared { "true of both loads" } else { {idea.phrase} }
        </small>
      </button>
    }
  </fieldset>
}

table complaint(flaw: Flaw) -> Str? {
  :true_of_both => "That fits both loads. Add an idea that tells them apart."
  :nothing_new  => "That's in your code already."
  else          => none
}

// The reason as it would be written down, and anything that the player should know first.
view Draft(reason: Reason, dilemma: Dilemma, flaw: Flaw?, is_exception: Bool) {
  live overturned =
    hindsight.overturned(game.night.code, game.night.history.rounds, reason, dilemma)

  <div role="status">
    if flaw == :empty {
      <p class="sentence blank">"Spare the load that…"</p>
    } else {
      <p class="sentence">{law.sentence(reason, is_exception)}</p>
    }
    if game.night.ready_exception() == reason {
      <p class="borrowed">"That's your rival's reason. You may pick another."</p>
    }
    if flaw is some(found) and complaint(found) is some(words) {
      <p class="caution">{words}</p>
    } else if not @overturned.is_empty() {
      <p class="caution">
        "This would turn your code against your choice in {law.cases(@overturned)}."
      </p>
    }
  </div>
}
