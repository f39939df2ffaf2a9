// The dilemmas, saves and helpers that several files' tests share.
import ./case { Case, Outcome, Round }
import ./code { Article, Citation, Code }
import ./dilemma { Dilemma, Load, Track }
import ./history { History }
import ./logbook { Logbook }
import ./night { Night }
import ./reason { Idea, Reason, ideas_favoring }
import ./rival { Rival }
import ./spelling

pub const lunch = Load { thing: :lunch, owner: :foreman }
pub const precious = Load { ..lunch, is_promised: true, is_irreplaceable: true }
pub const accordions = Load { thing: :accordion, amount: :six, owner: :lender }
pub const classic = Dilemma { upper: lunch, lower: accordions, heading: :lower }
pub const promised_lunch = Dilemma { ..classic, upper: Load { ..lunch, is_promised: true } }

// The nights of The Unbending Accountant and The Reasonable Bandmaster.
pub const accountant = "0-upper-number-upper-stand-off"
pub const bandmaster = "0-upper-music-upper-stand-lower-rarity-off"

// The accountant's night once it has taken the bandmaster as its rival.
pub const accountant_with_rival =
  "0-vs-reasonable-music-spare-music-but-rarity-upper-number-upper-stand-off-18d44f32"

// This one has the accountant's code too, but lapsed in case 2 by flattening the accordions.
pub const wayward_accountant = "0-upper-number-lower-stand-off"

// The ghost gave up the last shift of this night, after eleven cases.
pub const meddler = "10-lower-taking_charge" + "-lower-stand".repeat(10)

pub fn replayed(save: Str) -> Logbook { spelling.read(save) else panic("{save} can't be read") }

pub fn on_table(night: Night) -> Case { night.stage.case() else panic("the night is over") }

// These cases have been played. Nothing but their dilemmas and what was flattened means anything.
pub fn history_of(played: [Dilemma], flattened: [Track] = []) -> History {
  outcome: Outcome = :stated(Citation { article: 0, clause: 0 })
  History {
    rounds: List.filled_by(played.size, position => Round {
      case: Case { dilemma: played[position], kind: :runaway },
      flattened: flattened.get(position) else :upper,
      outcome,
    }),
  }
}

// A code with one line, which has all of these ideas.
pub fn code_of(ideas: [Idea]) -> Code { Code.of([Article { reasons: [Reason.of(ideas)] }]) }

// Plays to the next last screen, giving a reason in each case whose position is a multiple of
// `patience`.
pub fn play_on(edit logbook: Logbook, patience: Int) {
  number = Int(logbook.night.number)
  while logbook.night.stage.case()?.dilemma is some(dilemma) {
    turn = logbook.night.history.rounds.size
    flattened: Track = if (turn + number) % 3 == 0 { :upper } else { :lower }
    ideas = ideas_favoring(dilemma, flattened.other())
    expect logbook.play(:flatten(flattened))
    if turn % patience != 0 and logbook.play(:stand) { continue }

    reason = Reason.of([ideas[turn % ideas.size], ideas[number % ideas.size]])
    expect logbook.play(:give(reason)) or logbook.play(:stand)
  }
}

pub fn played(number: u16, patience: Int) -> Logbook {
  var logbook = Logbook(number)
  play_on(edit logbook, patience)
  logbook
}

pub fn rival_bandmaster() -> Rival { Rival.of(replayed(bandmaster).night) }
