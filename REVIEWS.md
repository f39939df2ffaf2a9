# Reviews

## 2027-01-09, of 346f459

### What I tried

I drove the built site in Chromium, served from a subfolder.

- 145 random nights, 320 pixels wide, each disputing the one before: 1,614 cases, 384 of them
  disputes. A model written apart from the rules read the screen, and agreed on the contradictions,
  fewest changes, the number of marks, repeats, the choice of dispute, condemned wrecks, totals and
  links. Nothing overflowed.
- The ticket's six cases, double clicks, reloads, Back and Forward, two tabs, a full storage, and 16
  odd or damaged links. With the processor slowed six times, long nights opened in under 2 seconds.
- 12,000 random nights with hearings through the rules alone, looking for the two bugs below, which I
  then saw on the page.

I didn't try other browsers, touch, a screen reader or the sounds.

### Bugs

Both are rare, and neither loses data.

**1. The case that was on the table when you took a rival can be presented again.**

- *Input.* With no save, open the page. Case 1 is the foreman's lunch or six borrowed accordions.
  Without playing it, open `?night=15-upper-number-off` and dispute it. Flatten the gnome, give
  Appetite as the reason, clock off, and begin the hearing.
- *Right answer.* Some other case, or no dispute. SPEC.md says that no case is presented twice, and
  the ticket adds "whether I played it or not", with hearings already begun as the one exception.
  README.md says that this is still your night, under their number, and nothing asked to start afresh.
- *What it did.* Case 2 is the foreman's lunch or six borrowed accordions, the same in all thirteen
  features. It takes a friend's night with another number. In 30 of the 12,000 nights, a later case
  was the opening case of some other night.

**2. When both loads have the same name, the ghost says that both codes spare the same thing.**

- *Input.* This save, which opens on case 14:

      17-vs-wayward-ownership-spare-ownership-spare-music-spare-promises-lower-music-upper-self_interest-lower-music-lower-ownership-lower-rank-lower-leaving_alone-upper-stand-lower-stand-lower-stand-upper-appetite-lower-fair_warning.self_interest-lower-stand-trial-lower-stand-b62a954a

- *Right answer.* Words that tell the loads apart. The codes spare different ones, the player's the
  upper and the rival's the lower, and the speech is there to say which.
- *What it did.* "Your Article IV says to spare the load that is safe if I leave the lever alone, so
  it spares your two lunches. Your rival's Article III says to spare the load that I promised to
  protect, so it spares your two lunches." The button says "Flatten your two lunches", and afterward
  he says "You flattened your two lunches, just as Article IV requires", having just said that it
  spares them. The cards do differ. It happened in 3 of the 12,000 nights, each time in the hearing.

### For the owner to decide

- **Should a condemned wreck come ahead of the fewest changes?** The ticket has the ghost use other
  cases only if no condemned wreck gives a dispute, and he doesn't keep to that. With the save
  `0-upper-music-upper-stand-lower-stand-off`, dispute `0-upper-number-off` and begin the hearing.
  Only wreck 3 is condemned, and he takes case 2. README.md asks this already, and gives the brief as
  its reason. Hearings that are begun meanwhile will have to keep today's order.
- **Should a link with no rival be refused when it's cut short?** README.md only promises that for a
  link with a rival. Take `0-upper-number`, then `-upper-stand` ten times, then
  `-upper-rarity.fair_warning`. Cut at the dot, it opens with no warning, "just as they saw it", but
  its exception has lost an idea, and that's the code that a friend would dispute.
- **Should disputing your own link ask first?** With the save `0-upper-number-lower-stand-off`, open
  the link to that same night. The page calls it a friend's, and one click makes your own code your
  rival. A real friend's code can then only be disputed by starting afresh.
