// How the player's code is put into words.
import ../rules/code { Citation }
import ../rules/reason { Reason }

// Joins items as in "a, b and c".
pub fn listed(items: [Text]) -> Text {
  last = items.last() else return ""
  if items.size == 1 { last } else { "{items[..items.size - 1].join(", ")} and {last}" }
}

// Such as "the load that is borrowed and that can be played".
pub fn wanted_load(reason: Reason) -> Text {
  "the load {listed(reason.ideas.map(idea => "that {idea.phrase}"))}"
}

pub fn sentence(reason: Reason, is_exception: Bool) -> Text {
  "{if is_exception { "Above that, spare" } else { "Spare" }} {wanted_load(reason)}."
}

pub fn article_title(article: Size) -> Text {
  units = ["", "I", "II", "III", "IV", "V", "VI", "VII", "VIII", "IX"]
  number = article + 1
  "Article {"X".repeat(number / 10)}{units[number % 10]}"
}

// How a clause is headed in the code itself.
pub fn heading(at: Citation) -> Text {
  if at.clause == 0 { article_title(at.article) } else { "Exception {at.clause}" }
}

// How a clause is referred to anywhere else.
pub fn title(at: Citation) -> Text {
  if at.clause == 0 { heading(at) } else { "{heading(at)} to {article_title(at.article)}" }
}

// Names cases by their positions, as in "cases 1 and 3".
pub fn cases(positions: [Size]) -> Text {
  "{if positions.size == 1 { "case" } else { "cases" }} {listed(positions.map(at => "{at + 1}"))}"
}
