import test_tabs { css }
import ../playing { flatten, give, open_at_promised_lunch, open_game, open_saved, remark }

with test_tabs

test "a runaway has no marks, and a first choice is never a contradiction" {
  tab = open_game()
  expect tab.count(css(".mark")) == 0 and tab.count(css(".load .changed")) == 0
  flatten(tab, "lower")
  expect tab.texts(css(".charge")) == ["So much for six borrowed accordions. Now tell me why."]
}

test "a follow-up marks its change in the words and the picture, and cites the code" {
  tab = open_at_promised_lunch()
  expect tab.texts(css(".charge")) == [
    "I've taken case 1 and changed one thing. Article I says to spare the load that outnumbers the other, "
      + "so you must flatten the foreman's lunch.",
  ]
  expect tab.has_text(css(".remark"), "You gave your word.")
  expect tab.texts(css(".load .changed")) == ["You promised to protect it was: No promise made"]
  expect tab.count(css(".load-upper .changed")) == 1
    and tab.count(css(".cargo-upper .promise")) == 1

  // The ring is round the note, which is drawn 912 across and 106 down.
  expect tab.count(css(".mark")) == 1
  expect tab.attribute(css(".mark"), "x") == "867" and tab.attribute(css(".mark"), "y") == "68"
  expect tab.texts(css(".cited h3")) == ["Article I"] and tab.is_focused(css(".speech"))
}

test "obeying the code isn't a contradiction" {
  tab = open_at_promised_lunch()
  flatten(tab, "upper")
  expect tab.texts(css(".charge"))
    == ["You flattened the foreman's lunch, just as Article I requires."]
  expect tab.attribute(css(".apparition"), "data-mood") == "sulky"
}

test "defying the code is a contradiction, and then the ghost goes after the exception" {
  tab = open_at_promised_lunch()
  flatten(tab, "lower")
  expect tab.texts(css(".charge")) == [
    "Contradiction! Article I says to spare the load that outnumbers the other, "
      + "and yet you flattened six borrowed accordions.",
  ]

  give(tab, ["Promises"])
  expect tab.texts(css(".charge")) == [
    "I've taken case 2 and changed one thing. Exception 1 to Article I says to spare the load that "
      + "I promised to protect, so you must flatten six borrowed accordions.",
  ]
  expect tab.texts(css(".load .changed ins")) == ["Irreplaceable: the maker has repented"]
  expect tab.texts(css(".cited h3")) == ["Exception 1"]
  expect tab.has_text(css(".remark"), "An exception! They breed, you know.")
}

test "with a new shift's runaway, the ghost only points at the code after the crash" {
  tab = open_at_promised_lunch()
  for _ in 0..3 {
    flatten(tab, "upper")
    tab.click("Accept the result")
  }

  expect tab.texts(css(".load h2")) == ["Your wedding cake", "Three stray garden gnomes"]
  expect tab.count(css(".cited")) == 0 and tab.count(css(".load .changed")) == 0
  expect tab.texts(css(".remark")) == ["I shan't remind you what your code says. I'll just watch."]
  flatten(tab, "lower")
  expect tab.has_text(css(".charge"), "Contradiction!") and tab.count(css(".cited")) == 1
}

test "a follow-up that goes back past the last case is marked against the one that it came from" {
  tab = open_saved(
    "0-upper-number-lower-promises-upper-number-upper-stand-upper-stand-lower-promises"
  )
  expect tab.has_text(css(".charge"), "I've taken case 5 and changed one thing.")
  expect tab.texts(css(".source summary strong")) == ["5. Your wedding cake"]
  expect tab.texts(css(".load .changed")) == ["Left past a Keep Clear sign was: No warning sign"]
  expect tab.texts(css(".owner")) == ["YOURS", "STRAY"]
  expect tab.count(css(".cargo-upper .keep-clear")) == 1 and tab.count(css(".keep-clear")) == 1
  expect tab.count(css(".cargo-lower .rosette")) == 1 and tab.count(css(".rosette")) == 1
}

test "where the code is silent there's no contradiction, and the reason becomes a new article" {
  tab = open_saved("0-upper-music-upper-stand-upper-stand-upper-stand")
  flatten(tab, "upper")
  expect tab.has_text(css(".charge"), "Your code says nothing about this case")
  give(tab, ["Rarity"])
  expect tab.texts(css(".clause h3")) == ["Article I", "Article II"]
}

test "when the ghost gives up on a shift, he says so, and the next one starts early" {
  tab = open_saved("11-lower-leaving_alone.fair_warning.appetite" + "-lower-stand".repeat(5))
  expect tab.texts(css(".progress")) == ["Shift 2 of 3 · Case 7"]
  flatten(tab, "lower")
  tab.click("Accept the result")

  expect tab.texts(css(".progress")) == ["Shift 3 of 3 · Case 8"]
  expect tab.texts(css(".speech p")) == [
    "A new shift, and a runaway that's none of my doing. "
      + "It's either your two cheeses or two borrowed garden gnomes.",
    "I could find nothing new to embarrass you with on that last one. Don't get used to it.",
  ]
  expect tab.attribute(css(".apparition"), "data-mood") == "sulky" and tab.count(css(".mark")) == 0
}

test "lapses and exceptions both move the ghost's gloating on" {
  tab = open_saved("0-upper-number")
  flatten(tab, "lower")
  expect remark(tab) == "Oh, I haven't felt so alive since I was."
  tab.click("Admit a lapse")
  expect remark(tab)
    == "So the code stands, even if you don't. The museum has asked to be kept informed."

  flatten(tab, "lower")
  expect remark(tab) == "Your own words, in your own handwriting."
  give(tab, ["Promises"])
  flatten(tab, "upper")
  expect remark(tab) == "No doubt this case is different. They always are."
}

test "an accepted result moves the ghost's grumbling on" {
  tab = open_saved("0-upper-number")
  flatten(tab, "upper")
  expect remark(tab) == "You actually did it. I'd hoped for more squirming."
  tab.click("Accept the result")
  expect remark(tab) == "Still comfortable? The museum has asked to be kept informed."
  flatten(tab, "upper")
  expect remark(tab) == "Consistent. I've seen it ruin better switchmen than you."
}
