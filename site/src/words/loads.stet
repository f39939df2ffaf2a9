// How loads, and the facts about them, are put into words.
import ../rules/dilemma { Dilemma, Load, Owner, Thing, Track }
import ../rules/features { Detail, Feature }

table singular(thing: Thing) -> Str {
  :lunch     => "lunch"
  :cake      => "wedding cake"
  :cheese    => "cheese"
  :accordion => "accordion"
  :tuba      => "tuba"
  :gnome     => "garden gnome"
  :teapot    => "teapot"
  :duck      => "rubber duck"
}

fn plural(thing: Thing) -> Text {
  if thing == :lunch { "lunches" } else { "{singular(thing)}s" }
}

// Why nothing else would do in its place.
table provenance(thing: Thing) -> Str {
  :lunch     => "the recipe died with Granny"
  :cake      => "the wedding is in an hour"
  :cheese    => "the cow has retired"
  :accordion => "the maker has repented"
  :tuba      => "played at the coronation"
  :gnome     => "the mold was broken"
  :teapot    => "forty years of tannin"
  :duck      => "signed by the Admiral"
}

pub table noise(thing: Thing) -> Str {
  :lunch     => "SPLUT!"
  :cake      => "SPLODGE!"
  :cheese    => "SQUELCH!"
  :accordion => "HWAAANK!"
  :tuba      => "PARP!"
  :gnome     => "KRUNCH!"
  :teapot    => "TINKLE!"
  :duck      => "SQUEEE!"
}

pub fn capitalized(words: Str) -> Text {
  first = words.first_bytes(1)
  first.upper_ascii() + words[first.size..]
}

// What to call the load on this track, in the middle of a sentence.
pub fn name(dilemma: Dilemma, track: Track) -> Text {
  bare = bare_name(dilemma.load(track))
  if bare == bare_name(dilemma.load(track.other())) {
    "{bare} on the {track.name} track"
  } else {
    bare
  }
}

// Nobody is left to guess which load is meant, and a name that's enough by itself is left alone.
pub proof fn names_tell_loads_apart(dilemma: Dilemma, track: Track) {
  claim name(dilemma, track) != name(dilemma, track.other())
  claim if bare_name(dilemma.upper) != bare_name(dilemma.lower) {
    name(dilemma, track) == bare_name(dilemma.load(track))
  }
}

// Such as "six borrowed accordions". Both loads may have the same one, so it's only for where the
// track is given already.
pub fn bare_name(load: Load) -> Text {
  is_one = load.amount == :one
  things = if is_one { Text(singular(load.thing)) } else { plural(load.thing) }
  counted = if is_one { things } else { "{load.amount.name} {things}" }
  how_many = if is_one { "a" } else { load.amount.name }
  match load.owner {
    :you => "your {counted}"
    :foreman => "the foreman's {counted}"
    :lender => "{how_many} borrowed {things}"
    :nobody => "{how_many} stray {things}"
  }
}

table ownership(owner: Owner) -> Str {
  :you     => "Belongs to you"
  :foreman => "Belongs to the foreman"
  :lender  => "Borrowed"
  :nobody  => "Belongs to nobody"
}

fn detail_fact(load: Load, detail: Detail) -> Text {
  match detail {
    :thing =>
      capitalized(if load.amount == :one { singular(load.thing) } else { plural(load.thing) })
    :amount => if load.amount == :one {
      "Just one"
    } else {
      "{capitalized(load.amount.name)} of them"
    }
    :owner => ownership(load.owner)
    :promise if load.is_promised =>
      "You promised to protect {if load.amount == :one { "it" } else { "them" }}"
    :promise => "No promise made"
    :rarity if load.is_irreplaceable => "Irreplaceable: {provenance(load.thing)}"
    :rarity => "Easily replaced"
    :trespass if load.is_trespassing => "Left past a Keep Clear sign"
    :trespass => "No warning sign"
  }
}

pub fn fact(dilemma: Dilemma, feature: Feature) -> Text {
  match feature {
    :heading => "Left alone, the cart takes the {dilemma.heading.name} track"
    :of(track, detail) => detail_fact(dilemma.load(track), detail)
  }
}

// The features to state about one track: what stands out, and whatever the ghost has changed.
pub fn notable_features(dilemma: Dilemma, track: Track, changes: [Feature] = []) -> List<Feature> {
  // Each change is stated on its own track's card. A change to the points goes where they now lead.
  claim every change in changes {
    result.has(change) == (track == if change is :of(owner, _) { owner } else { dilemma.heading })
  }

  load = dilemma.load(track)
  var features = Detail.all
    .filter(detail => stands_out(load, detail) or changes.has(:of(track, detail)))
    .map(detail => Feature.of(track, detail))
  if changes.has(:heading) and dilemma.heading == track { features.push(:heading) }
  features
}

fn stands_out(load: Load, detail: Detail) -> Bool {
  match detail {
    :thing => false
    :amount | :owner => true
    :promise => load.is_promised
    :rarity => load.is_irreplaceable
    :trespass => load.is_trespassing
  }
}
