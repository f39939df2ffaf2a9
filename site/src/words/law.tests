expect sentence(Reason.of([:number]), false) == "Spare the load that outnumbers the other."

expect sentence(Reason.of([:music, :promises, :ownership]), true)
  == "Above that, spare the load that is borrowed, that I promised to protect and that can be played."

expect title(Citation { article: 3, clause: 0 }) == "Article IV"
expect title(Citation { article: 11, clause: 2 }) == "Exception 2 to Article XII"
expect cases([0]) == "case 1" and cases([0, 2]) == "cases 1 and 3"
