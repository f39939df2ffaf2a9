// What the ghost says. His remarks are only teasing, and his charges state what the code requires.
import ./law
import ./loads
import ../rules/case { Case, Outcome }
import ../rules/code { Code }
import ../rules/dilemma { Dilemma, Track }
import ../rules/features { distance }
import ../rules/hindsight
import ../rules/judgment { judge }
import ../rules/night { Night }
import ../rules/reason { Idea }
import ../rules/spite
import ../rules/timetable

pub type Mood = watchful | sly | sulky | triumphant

pub data Speech { charge: Text, remark: Text, mood: Mood }

table taunts(idea: Idea) -> List<Text> {
  :number        => ["Do count them as they go under.", "I always thought that more was more."]
  :ownership     => ["You can always return it in an envelope.", "The lender said “no hurry.” Such a trusting man."]
  :promises      => ["You gave your word. I was there. I took minutes.", "What's a promise, really, but a noise?", "You did cross your heart."]
  :leaving_alone => ["And by your own hand, too.", "Do wipe your fingerprints off the lever."]
  :taking_charge => ["You need only stand there and watch.", "Hands in your pockets, then."]
  :rarity        => ["There will never be another. Off you go.", "The museum has asked to be kept informed."]
  :fair_warning  => ["Somebody else ignores a sign, and look who pays.", "So much for obeying the signs."]
  :rank          => ["The foreman does the wages, you know.", "I hear the foreman's boots. Don't let that sway you."]
  :self_interest => ["That's your own property. How noble you're about to be.", "And you were still paying the installments."]
  :appetite      => ["And nobody has eaten since Tuesday.", "Listen to those stomachs, all down the seam."]
  :music         => ["The colliery band will just have to hum.", "It'll be in a flat key from now on."]
}

const grumbles: List<Text> = [
  "You actually did it. I'd hoped for more squirming.",
  "Consistent. I've seen it ruin better switchmen than you.",
  "Such principle. Somebody fetch a shovel.",
  "I hope your code keeps you warm at night.",
  "Not a flicker. And they call me cold.",
]

const gloats: List<Text> = [
  "Oh, I haven't felt so alive since I was.",
  "Your own words, in your own handwriting.",
  "No doubt this case is different. They always are.",
  "I'd rattle my chains, but I'm savoring the moment.",
]

const goads: List<Text> = [
  "Order in the tunnel! Will you hold firm, or give way?",
  "One of you is wrong, and I don't much mind which.",
  "Last chance to stay friends.",
]

table reaction(outcome: Outcome) -> Str {
  :stated(_)   => "A fine principle."
  :excepted(_) => "An exception! They breed, you know."
  :accepted(_) => "Still comfortable?"
  :lapsed(_)   => "So the code stands, even if you don't."
}

// The lines take turns, so the same night always reads the same.
fn pick(lines: [Text], turn: Size) -> Text { lines[turn % lines.size] }

table things(count: Int) -> Text {
  1    => "one thing"
  2    => "two things"
  3    => "three things"
  else => "{count} things"
}

pub fn before_choice(night: Night, case: Case) -> Speech {
  match case.kind {
    :runaway => runaway(night, case.dilemma)
    :follow_up(source) => follow_up(night, case.dilemma, source)
    :dispute(source, _) => dispute(night, case.dilemma, source)
  }
}

fn runaway(night: Night, dilemma: Dilemma) -> Speech {
  choice = "either {loads.name(dilemma, :upper)} or {loads.name(dilemma, :lower)}"
  if night.history.rounds.is_empty() {
    return Speech {
      charge: "That runaway cart will flatten {choice}. I'll hold it while you pick a track.",
      remark: "I was switchman here until 1887, and I've had time to think. I shall want your reasons.",
      mood: :watchful,
    }
  }

  has_given_up = timetable.has_room_in_shift(night.history.rounds)
  Speech {
    charge: "A new shift, and a runaway that's none of my doing. It's {choice}.",
    remark: if has_given_up {
      "I could find nothing new to embarrass you with on that last one. Don't get used to it."
    } else {
      "I shan't remind you what your code says. I'll just watch."
    },
    mood: if has_given_up { :sulky } else { :watchful },
  }
}

// `aside` is anything that he has to say about the earlier case.
fn alteration(night: Night, dilemma: Dilemma, source: Size, aside: Str = "") -> Text {
  changes = distance(night.history.rounds[source].case.dilemma, dilemma)
  "I've taken case {source + 1}{aside} and changed {things(changes)}."
}

fn follow_up(night: Night, dilemma: Dilemma, source: Size) -> Speech {
  seen = night.history.played()
  verdict = night.code.verdict(dilemma) else panic("a trap always has a verdict")
  last = night.history.rounds.last() else panic("a follow-up always follows something")
  sore = spite.sorest_point(dilemma, verdict, seen) else panic("a trap always has an objection")
  Speech {
    charge: "{alteration(night, dilemma, source)} "
      + "{law.title(verdict.citation)} says to spare {law.wanted_load(verdict.reason)}, "
      + "so you must flatten {loads.name(dilemma, verdict.spare.other())}.",
    remark: "{reaction(last.outcome)} {pick(taunts(sore), seen.size - 1)}",
    mood: :sly,
  }
}

fn dispute(night: Night, dilemma: Dilemma, source: Size) -> Speech {
  // He calls the wreck condemned just when the rival's code required the other choice there, and
  // names the line that did.
  claim night.rival is some(other)
    and night.history.rounds.get(source) is some(round)
    and if other.code.verdict(round.case.dilemma) is some(verdict)
        and verdict.spare == round.flattened {
          result.charge.starts_with(
            "I've taken case {source + 1}, which your rival's {law.title(verdict.citation)} condemns,"
          )
        } else {
          result.charge.starts_with("I've taken case {source + 1} and changed ")
        }

  opponent = night.rival else panic("a hearing always has a rival")
  aside: Text = match hindsight.condemning_line(opponent.code, night.history.rounds[source]) {
    some(line) => ", which your rival's {law.title(line)} condemns,"
    none => ""
  }

  Speech {
    charge: "{alteration(night, dilemma, source, aside: aside)} Your {ruling(night.code, dilemma)} "
      + "Your rival's {ruling(opponent.code, dilemma)}",
    remark: pick(goads, night.history.rounds.count(round => round.case.is_dispute())),
    mood: :sly,
  }
}

fn ruling(code: Code, dilemma: Dilemma) -> Text {
  verdict = code.verdict(dilemma) else panic("both codes speak in a dispute")
  "{law.title(verdict.citation)} says to spare {law.wanted_load(verdict.reason)}, "
    + "so it spares {loads.name(dilemma, verdict.spare)}."
}

pub fn after_crash(night: Night, dilemma: Dilemma, flattened: Track) -> Speech {
  // He cries contradiction, and gloats, just when the code required the other choice.
  spec is_defied = night.code.verdict(dilemma)?.spare == flattened
  claim result.charge.starts_with("Contradiction!") == is_defied
  claim (result.mood == :triumphant) == is_defied

  wreck = loads.name(dilemma, flattened)
  match judge(night.code, dilemma, flattened) {
    :silence if night.history.rounds.is_empty() => Speech {
      charge: "So much for {wreck}. Now tell me why.",
      remark: "Speak up. I'm writing this down.",
      mood: :watchful,
    }
    :silence => Speech {
      charge: "So much for {wreck}. Your code says nothing about this case, so it needs a new article.",
      remark: "No contradiction, more's the pity.",
      mood: :watchful,
    }
    :agreement(verdict) => Speech {
      charge: "You flattened {wreck}, just as {law.title(verdict.citation)} requires.",
      remark: pick(grumbles, night.history.rounds.count(round => round.outcome is :accepted(_))),
      mood: :sulky,
    }
    :contradiction(verdict) => Speech {
      charge: "Contradiction! {law.title(verdict.citation)} says to spare {law.wanted_load(verdict.reason)}, "
        + "and yet you flattened {wreck}.",
      remark: pick(gloats, night.history.rounds.count(round => round.is_defiant())),
      mood: :triumphant,
    }
  }
}
