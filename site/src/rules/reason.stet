// The ideas that a player can appeal to, and the reasons that are assembled from them.
import ./dilemma { Dilemma, Track }

// A phrase finishes the sentence "Spare the load that…".
pub table Idea  | title: Str             | phrase: Str {
  number        | "Number"               | "outnumbers the other"
  ownership     | "Ownership"            | "is borrowed"
  promises      | "Promises"             | "I promised to protect"
  leaving_alone | "Leaving things alone" | "is safe if I leave the lever alone"
  taking_charge | "Taking charge"        | "needs me to throw the lever"
  rarity        | "Rarity"               | "can't be replaced"
  fair_warning  | "Fair warning"         | "wasn't left past a Keep Clear sign"
  rank          | "Rank"                 | "belongs to the foreman"
  self_interest | "Self-interest"        | "belongs to me"
  appetite      | "Appetite"             | "can be eaten"
  music         | "Music"                | "can be played"
}

pub fn Idea.fits(self, dilemma: Dilemma, track: Track) -> Bool {
  load = dilemma.load(track)
  match self {
    :number => load.amount.count > dilemma.load(track.other()).amount.count
    :ownership => load.owner == :lender
    :promises => load.is_promised
    :leaving_alone => dilemma.heading != track
    :taking_charge => dilemma.heading == track
    :rarity => load.is_irreplaceable
    :fair_warning => not load.is_trespassing
    :rank => load.owner == :foreman
    :self_interest => load.owner == :you
    :appetite => load.thing is :lunch | :cake | :cheese
    :music => load.thing is :accordion | :tuba
  }
}

// An idea favors a load if it's true of that one and not of the other.
pub fn Idea.favors(self, dilemma: Dilemma, track: Track) -> Bool {
  claim result == every either: Track { @fits(dilemma, either) == (either == track) }

  @fits(dilemma, track) and not @fits(dilemma, track.other())
}

pub fn ideas_favoring(dilemma: Dilemma, track: Track) -> List<Idea> {
  claim every idea: Idea { result.has(idea) == idea.favors(dilemma, track) }
  claim result.size == Idea.all.count(idea => idea.favors(dilemma, track))

  Idea.all.filter(idea => idea.favors(dilemma, track))
}

// A longer reason would no longer read as one sentence.
pub const max_ideas = 3

// "Spare the load that" has all of these ideas true of it.
pub data Reason { ideas: List<Idea> }

// The ideas are kept in one order, so that the same ideas always make the same reason.
pub fn Reason.of(ideas: [Idea]) -> Reason {
  claim every idea: Idea { result.ideas.has(idea) == ideas.has(idea) }

  Reason { ideas: Idea.all.filter(idea => ideas.has(idea)) }
}

// Whether a player could have assembled this reason.
pub fn Reason.is_well_formed(self) -> Bool {
  1 <= @ideas.size <= max_ideas and self == Reason.of(@ideas)
}

pub fn Reason.fits(self, dilemma: Dilemma, track: Track) -> Bool {
  claim result == every idea in @ideas { idea.fits(dilemma, track) }

  @ideas.all(idea => idea.fits(dilemma, track))
}

// The load that this reason says to spare. It says nothing if it fits both loads, or neither.
pub fn Reason.spares(self, dilemma: Dilemma) -> Track? {
  claim every track: Track {
    (result == track) == (@fits(dilemma, track) and not @fits(dilemma, track.other()))
  }

  match (@fits(dilemma, :upper), @fits(dilemma, :lower)) {
    (true, false) => :upper
    (false, true) => :lower
    else => none
  }
}

// No idea cares which track a load happens to be drawn on.
pub proof fn ideas_are_even_handed(idea: Idea, dilemma: Dilemma, track: Track) {
  claim idea.fits(dilemma.mirrored(), track.other()) == idea.fits(dilemma, track)
}
