// How far the night has got, and the way to end it early.
import icons { Icon }
import ./asking
import ../game
import ../rules/timetable { shift_of, shifts }
import ../words/rivalry

pub view Progress() {
  live rounds = game.night.history.rounds

  if game.night.stage.case() is some(case) {
    shift = shift_of(case, @rounds)
    if game.night.rival is some(opponent) {
      <p class="opponent">"Rival: {rivalry.name(opponent)}"</p>
    }
    <p class="progress">
      if game.night.hearing is none { "Shift {shift} of {shifts}" } else { "The hearing" }
      " · Case {@rounds.size + 1}"
    </p>
    if not @rounds.is_empty() {
      <button class="ghost" disabled={game.night.stage is not :choosing(_)} on.click={clock_off()}>
        <Icon name={icons.door_open}/>
        "Clock off"
      </button>
    }
  }
}

action clock_off() {
  skip if running

  part: Str = if game.night.hearing is none { "night" } else { "hearing" }
  detail = "That ends the {part}, and your code is finished as it stands."
  if await asking.confirm(
    "Clock off early?",
    detail: detail,
    accept: "End the night",
    decline: "Keep working",
  ) {
    game.play(:clock_off)
  }
}
