# Reviews

## 2027-01-09, at d18003d

I found one small bug, and no wrong date or finding. Everything was tried on the built site in Chromium, with emulated phones.

### The bug

**On a phone, How it works opens at its end in houses 1 to 999.**

- **Input:** open house 1 at 360 by 640, and press How it works.
- **Right answer:** it opens at its title, as a worn house's guide does. It's the only place where a newcomer is told how to play.
- **What it did:** it opened scrolled 333 pixels down, in the middle of step 2, at "agree, and at any other no more than 60% do". The title, the opening and step 1 were above the window. At 640 by 360 it opened 407 pixels down, part way through step 4.

### For the owner to decide

README.md names each of these gaps. They're here because they could hurt a visitor.

1. **Take it back can hide the rest of her work, with no warning.** In a finished house 1, taking back the hall ridge beam goes from 15 of 15 to 0 of 15. The dates come back when she pins it again, but the ticket wanted her to "keep the rest of her work". It's the usual case: by a model of the chain, 1,990 of the 1,998 houses have a timber that hides others, and 1,654 have one that hides all fourteen. Start over then offers to erase the hidden dates, and its question doesn't say that there are any.
2. **Three rooms "can't be told either way", though the timbers prove the family wrong.** They're the parlor in house 1036, and the hall in 1513 and in 1962. In 1036 the family says 1773, which needs the ridge beam to be cut in 1772, or as a repair in 1792 or later, since it has no mortise. Its span is 1780 to 1789. The summers that fit are 1769, 1770 and 1781 to 1790, yet the page dates the parlor "to 1769–1790, and 1773 is just one year of those".
3. **A killed browser loses recent pins, and says nothing.** I pinned eight timbers in about 20 seconds, and killed Chromium two seconds later. The house reopened with two.
4. **Some damage empties every house without the notice.** With `"pins"` changed to `"pons"` in the save, a finished house opened at 0 of 15, as on a first visit. The next pin moved the old text to `rings-in-the-rafters.replaced`.
5. **Two tabs that pin in the same millisecond lose one of the pins.** That happened in six tries of six, but it took a timer to press them together.

Two smaller things aren't in README.md. A double click on Easier house goes there and straight back, since the link has become Harder house. On a phone, a long caption in the replay is written over the house, as in house 1014 in 1867.

### What else I tried, and found right

- All 1,998 houses, finished. Each timber's span and role, each room's years and answer, and the verdict's count matched a separate model that tries every reading.
- 1,120 random pins, wrong and right answers, takings back and reloads in 16 houses, against a model. For 71 of those pins I read the gauge at every year, and only the true one was above 60%.
- Double clicks and double taps at the bench and in the list of rooms, a held Enter, and pinning during a drag.
- Two tabs, taking a pin back during the other's replay, and leaving the page and coming Back after another tab's change.
- Twelve damaged saves, full storage, fifteen odd addresses, and a 1.4 MB save with every house finished, where a pin took 0.1 seconds.
- What's in view for each timber and question, in twelve houses at each of five small window sizes.
