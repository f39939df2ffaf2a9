// What the other miners call the player after a night, such as "Unbending Accountant".
import ./hindsight { Tally }
import ./night { Night }
import ./reason { Idea }

pub type Temperament = wayward | unbending | reasonable | much_amended

// The idea is the one that gives the player a calling, as number makes an accountant.
pub data Nickname { temperament: Temperament, idea: Idea }

pub fn Nickname.of(night: Night) -> Nickname {
  Nickname {
    temperament: temperament(hindsight.tally(night.code, night.history.rounds)),
    idea: hindsight.guiding_idea(night.code, night.history.rounds),
  }
}

pub fn temperament(tally: Tally) -> Temperament {
  if tally.lapses > tally.exceptions { return :wayward }
  if tally.exceptions == 0 { return :unbending }
  if tally.exceptions < 4 { :reasonable } else { :much_amended }
}
