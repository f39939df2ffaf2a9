// A dilemma is two loads on two tracks, and a cart that's heading for one of them.

pub type Track = upper | lower

pub table Track.other(self) -> Track {
  :upper => :lower
  :lower => :upper
}

pub type Thing = lunch | cake | cheese | accordion | tuba | gnome | teapot | duck
pub type Owner = you | foreman | lender | nobody

// These are the amounts that stack neatly.
pub table Amount | count: Int {
  one            | 1
  two            | 2
  three          | 3
  six            | 6
  ten            | 10
}

pub data Load {
  thing: Thing,
  amount: Amount = :one,
  owner: Owner = :nobody,
  is_promised: Bool = false,
  is_irreplaceable: Bool = false,
  is_trespassing: Bool = false,
}

// `heading` is the track that the cart takes if nobody touches the lever.
pub data Dilemma { upper: Load, lower: Load, heading: Track }

pub fn Dilemma.load(self, track: Track) -> Load {
  match track {
    :upper => @upper
    :lower => @lower
  }
}

pub fn Dilemma.mirrored(self) -> Dilemma {
  Dilemma { upper: @lower, lower: @upper, heading: @heading.other() }
}

// Turning a dilemma upside down doesn't make it a new one.
pub fn Dilemma.repeats(self, other: Dilemma) -> Bool {
  // The cart is heading for the same load, and the same load is on the other track.
  claim result == every track: Track {
    every its_track: Track {
      if (track == @heading) == (its_track == other.heading) {
        @load(track) == other.load(its_track)
      }
    }
  }

  self == other or self == other.mirrored()
}

// The same, for a case that a night may or may not have set aside without playing it.
pub fn Dilemma.brings_back(self, set_aside: Dilemma?) -> Bool {
  set_aside is some(other) and @repeats(other)
}
