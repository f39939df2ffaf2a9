import test_tabs { css }
import ../playing { open_after_five_cases, open_at_promised_lunch, open_game, open_saved }
import ../rules/samples { wayward_accountant }

with test_tabs

test "there's no wreckage at first" { expect open_game().is_visible("None so far. It can't last.") }

test "each wreck is listed with what came of it, and whether the code now condemns it" {
  tab = open_after_five_cases()
  expect tab.texts(css("summary strong")) == [
    "1. The foreman's lunch", "2. The foreman's lunch", "3. Six borrowed accordions",
    "4. Six borrowed accordions", "5. Three stray garden gnomes",
  ]
  expect tab.texts(css(".lesson")) == [
    "Gave rise to Article I",
    "Accepted under Article I",
    "A lapse from Article I",
    "Gave rise to Exception 1 to Article I",
    "Accepted under Exception 1 to Article I",
  ]

  // The exception for promises excuses the lapse, and turns against flattening the promised lunch.
  expect tab.texts(css("summary:has(.regret) strong")) == ["2. The foreman's lunch"]
}

test "the case that a follow-up came from is ringed, and opens to show both tracks" {
  tab = open_at_promised_lunch()
  tab.click(css(".source summary"))
  expect tab.texts(css(".report p")) == [
    "A runaway. The lever was thrown.",
    "Flattened: the foreman's lunch",
    "Spared: six borrowed accordions",
  ]
}

test "a follow-up keeps its marks in the wreckage" {
  tab = open_after_five_cases()
  tab.click(css("li:nth-child(2) summary"))
  expect tab.has_text(css("li:nth-child(2) .report"), "Made from case 1. The lever was thrown.")
  expect tab.texts(css("li:nth-child(2) .report ins")) == ["You promised to protect it"]
}

test "the picture beside each wreck shows what was flattened, on either track" {
  tab = open_saved(wayward_accountant)
  expect tab.attribute(css("li:nth-child(1) summary [data-thing]"), "data-thing") == "lunch"
  expect tab.attribute(css("li:nth-child(2) summary [data-thing]"), "data-thing") == "accordion"
}
