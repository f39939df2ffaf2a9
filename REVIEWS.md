# Reviews

The ticket "Mend five rare derailments" settled the three bugs and three questions of the first two
reviews.

## 2027-01-09, of 346f459

### What I tried

I drove the built site in Chromium, served from a subfolder.

- 145 random nights, 320 pixels wide, each disputing the one before: 1,614 cases, 384 of them
  disputes. A model written apart from the rules read the screen, and agreed on the contradictions,
  fewest changes, the number of marks, repeats, the choice of dispute, condemned wrecks, totals and
  links. Nothing overflowed.
- The ticket's six cases, double clicks, reloads, Back and Forward, two tabs, a full storage, and 16
  odd or damaged links. With the processor slowed six times, long nights opened in under 2 seconds.
- 12,000 random nights with hearings through the rules alone, looking for the two bugs below, which I
  then saw on the page.

I didn't try other browsers, touch, a screen reader or the sounds.

### Bugs

Both are rare, and neither loses data.

**1. The case that was on the table when you took a rival can be presented again.**

- *Input.* With no save, open the page. Case 1 is the foreman's lunch or six borrowed accordions.
  Without playing it, open `?night=15-upper-number-off` and dispute it. Flatten the gnome, give
  Appetite as the reason, clock off, and begin the hearing.
- *Right answer.* Some other case, or no dispute. SPEC.md says that no case is presented twice, and
  the ticket adds "whether I played it or not", with hearings already begun as the one exception.
  README.md says that this is still your night, under their number, and nothing asked to start afresh.
- *What it did.* Case 2 is the foreman's lunch or six borrowed accordions, the same in all thirteen
  features. It takes a friend's night with another number. In 30 of the 12,000 nights, a later case
  was the opening case of some other night.

**2. When both loads have the same name, the ghost says that both codes spare the same thing.**

- *Input.* This save, which opens on case 14:

      17-vs-wayward-ownership-spare-ownership-spare-music-spare-promises-lower-music-upper-self_interest-lower-music-lower-ownership-lower-rank-lower-leaving_alone-upper-stand-lower-stand-lower-stand-upper-appetite-lower-fair_warning.self_interest-lower-stand-trial-lower-stand-b62a954a

- *Right answer.* Words that tell the loads apart. The codes spare different ones, the player's the
  upper and the rival's the lower, and the speech is there to say which.
- *What it did.* "Your Article IV says to spare the load that is safe if I leave the lever alone, so
  it spares your two lunches. Your rival's Article III says to spare the load that I promised to
  protect, so it spares your two lunches." The button says "Flatten your two lunches", and afterward
  he says "You flattened your two lunches, just as Article IV requires", having just said that it
  spares them. The cards do differ. It happened in 3 of the 12,000 nights, each time in the hearing.

### For the owner to decide

- **Should a condemned wreck come ahead of the fewest changes?** The ticket has the ghost use other
  cases only if no condemned wreck gives a dispute, and he doesn't keep to that. With the save
  `0-upper-music-upper-stand-lower-stand-off`, dispute `0-upper-number-off` and begin the hearing.
  Only wreck 3 is condemned, and he takes case 2. README.md asks this already, and gives the brief as
  its reason. Hearings that are begun meanwhile will have to keep today's order.
- **Should a link with no rival be refused when it's cut short?** README.md only promises that for a
  link with a rival. Take `0-upper-number`, then `-upper-stand` ten times, then
  `-upper-rarity.fair_warning`. Cut at the dot, it opens with no warning, "just as they saw it", but
  its exception has lost an idea, and that's the code that a friend would dispute.
- **Should disputing your own link ask first?** With the save `0-upper-number-lower-stand-off`, open
  the link to that same night. The page calls it a friend's, and one click makes your own code your
  rival. A real friend's code can then only be disputed by starting afresh.

## 2027-01-09, a second review, of 37e299b

The code is as it was for the review above, so its two bugs and three questions still stand.

### What I tried

I drove the released site in Chromium, and looked where that review didn't.

- **Old saves and links.** I built three earlier versions (830a99e, 6a8456f and f1cdb5f) and played
  180 random nights in them, with 208 disputes under the old procedure. Today's page followed the same
  save, and showed the same cases, code, wreckage and totals at all 3,704 steps, and from each night's
  link.
- **Ways of playing.** Emulated touch, double clicks and taps at nine screen sizes, a phone on its
  side, the keyboard with Enter held down, forced colors, and the names and focus that a screen reader
  would get. All eight sounds start, and none does once Sound is turned off in the middle of a run.
- **What the browser does to a page.** Storage that's blocked outright, storage that fills and is then
  freed (with one tab and with two), a page that Back restores from memory, a frozen tab, Back and
  Forward with a question open, and a link by way of index.html with other parameters.

I didn't try other browsers, a real phone or a real screen reader, and didn't listen to the sounds.

### Bugs

One, which is rare and loses no data.

**3. An idea picked in a night that's since been replaced can stick, and then no reason is taken.**

- *Input.* With no save, and all in one tab:
  1. Open `?night=0-lower-rank-off` and dispute it. Throw the lever, flatten the lunch, and pick
     Number, but don't write it down.
  2. Open `?night=0-upper-music-upper-stand-lower-rarity-off`, dispute it, and say yes to starting
     afresh. Flatten the accordions.
  3. Press Back twice, which returns to the page of step 1.
- *Right answer.* A blank reason, and a button that works once Rank, say, is picked. README.md says
  that the player can always answer, and that the night is the same in every tab.
- *What it did.* It shows the new night and asks "Why spare the foreman's lunch?", but the reason
  already reads "Spare the load that outnumbers the other", which is untrue of the lunch. Number isn't
  among the ideas on offer, so it can't be unpicked. "Write it in my code" stays disabled for all 15
  ways of picking the four that are, and nothing says why. There's no other way on until a reload,
  which clears it. The same happens if step 2 is done in a second tab while the first is frozen, as a
  browser may do to a tab in the background. It doesn't if the first tab is awake.

### For the owner to decide

Nothing new.
