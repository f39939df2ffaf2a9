// Dilemmas that several files' tests share.
import ./dilemma { Dilemma, Load }

pub const lunch = Load { thing: :lunch, owner: :foreman }
pub const accordions = Load { thing: :accordion, amount: :six, owner: :lender }
pub const classic = Dilemma { upper: lunch, lower: accordions, heading: :lower }
pub const promised_lunch = Dilemma { ..classic, upper: Load { ..lunch, is_promised: true } }
