import ./samples { classic }

expect variations(classic, 0) == [classic]

// Each load has 7 other things, 4 other amounts, 3 other owners and 3 marks to switch. With the
// heading, that's 35 single changes. Of their 595 pairs, 2 × (21 + 6 + 3) are within one feature.
expect variations(classic, 1).size == 35
expect variations(classic, 2).size == 535
