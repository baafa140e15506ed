# Reviews

## 2027-01-09, at d18003d

I found one small bug, and no wrong date or finding. Everything was tried on the built site in Chromium, with emulated phones.

### The bug

**On a phone, How it works opens at its end in houses 1 to 999.**

- **Input:** open house 1 at 360 by 640, and press How it works.
- **Right answer:** it opens at its title, as a worn house's guide does. It's the only place where a newcomer is told how to play.
- **What it did:** it opened scrolled 333 pixels down, in the middle of step 2, at "agree, and at any other no more than 60% do". The title, the opening and step 1 were above the window. At 640 by 360 it opened 407 pixels down, part way through step 4.

### For the owner to decide

README.md names each of these gaps. They're here because they could hurt a visitor.

1. **Take it back can hide the rest of her work, with no warning.** In a finished house 1, taking back the hall ridge beam goes from 15 of 15 to 0 of 15. The dates come back when she pins it again, but the ticket wanted her to "keep the rest of her work". It's the usual case: by a model of the chain, 1,990 of the 1,998 houses have a timber that hides others, and 1,654 have one that hides all fourteen. Start over then offers to erase the hidden dates, and its question doesn't say that there are any.
2. **Three rooms "can't be told either way", though the timbers prove the family wrong.** They're the parlor in house 1036, and the hall in 1513 and in 1962. In 1036 the family says 1773, which needs the ridge beam to be cut in 1772, or as a repair in 1792 or later, since it has no mortise. Its span is 1780 to 1789. The summers that fit are 1769, 1770 and 1781 to 1790, yet the page dates the parlor "to 1769–1790, and 1773 is just one year of those".
3. **A killed browser loses recent pins, and says nothing.** I pinned eight timbers in about 20 seconds, and killed Chromium two seconds later. The house reopened with two.
4. **Some damage empties every house without the notice.** With `"pins"` changed to `"pons"` in the save, a finished house opened at 0 of 15, as on a first visit. The next pin moved the old text to `rings-in-the-rafters.replaced`.
5. **Two tabs that pin in the same millisecond lose one of the pins.** That happened in six tries of six, but it took a timer to press them together.

Two smaller things aren't in README.md. A double click on Easier house goes there and straight back, since the link has become Harder house. On a phone, a long caption in the replay is written over the house, as in house 1014 in 1867.

### What else I tried, and found right

- All 1,998 houses, finished. Each timber's span and role, each room's years and answer, and the verdict's count matched a separate model that tries every reading.
- 1,120 random pins, wrong and right answers, takings back and reloads in 16 houses, against a model. For 71 of those pins I read the gauge at every year, and only the true one was above 60%.
- Double clicks and double taps at the bench and in the list of rooms, a held Enter, and pinning during a drag.
- Two tabs, taking a pin back during the other's replay, and leaving the page and coming Back after another tab's change.
- Twelve damaged saves, full storage, fifteen odd addresses, and a 1.4 MB save with every house finished, where a pin took 0.1 seconds.
- What's in view for each timber and question, in twelve houses at each of five small window sizes.

## 2027-01-09, at 78b72a6

I looked where the review above didn't. I found two small bugs in what's shown, and no wrong date or finding, nor any lost work. Everything was tried on the built site in Chromium, with phones and high contrast emulated. The code is as it was then, and How it works still opens at its end.

### The bugs

**1. On a phone, the zoom buttons cover the loom room's beams once she zooms out from a close-up.**

- **Input:** at 360 by 640 or 640 by 360, pin the five timbers of the ticket's case 1 in house 1. With the dairy joist on the bench, press the frame's Show all. The loom room's joist and wall plate are now the beams to date. Tap either.
- **Right answer:** the tap picks it, as it does after Whole house, which shows the same view with every beam clear. She's told to pick a glowing beam.
- **What it did:** the buttons stayed in a column over the loom room. The wall plate was wholly under Zoom in, so the tap zoomed. The joist was under the disabled Zoom out, so the tap did nothing. Pressing Zoom out all the way covers them too. Some part of a beam was covered at ten of twelve phone sizes, and at no tablet or laptop size.
- **A double tap on the wall plate,** in the whole house, meets the same buttons. The second tap lands on Zoom in, and the close-up never comes: the beam is on the bench, but about 10 pixels wide. With a slower double tap at 360 by 640, it ends up outside the frame. The other two beams that I tried, and the oak, closed in.

**2. In a high-contrast theme, the time scale has no bars, and the plan's key has no colors.**

- **Input:** turn on forced colors, light or dark, as Windows' contrast themes do. Pin all of house 1001, and open the dairy's question.
- **Right answer:** three bars show the timbers' spans against the family's year, and the key says what each of the plan's colors means. The plan is how the page shows additions, repairs and reused wood.
- **What it did:** the scale was empty but for its grid and the family's line, though the years were still written beside it. The plan kept its colors, while the key and the list of rooms lost theirs, so nothing said which color was which. In the dark theme, the plan's room names were dark brown on black, a timber that's ready was white on pale yellow in the list, and the gauge had no bar.

### For the owner to decide

1. **After Hint, the arrow keys stop sliding, and Enter gives the answer away.** How it works says that at the bench the arrows slide and Enter pins. In house 1, press Find a beam and click Hint. Five presses of → left the timber at 1949, and Enter then pressed Show me, which moved it to 1959. The arrows also stop after a click on Pin it here is refused, as the bench says "Keep sliding". README.md gives keys only to what has the focus, so this may be meant.
2. **If the browser blocks storage, the warning covers the sliding rings on a phone.** It comes at the first pin, and after Dismiss the next pin, which isn't saved either, brings none. The house can still be played.

### What else I tried, and found right

- Every year of the replay, in all 1,998 houses. Each of the 17,866 sentences about an event was true of the house's history. No room or timber appeared early or without a caption, and the plan had as many of each as the picture.
- All 4,995 judged rooms, at 360 by 640 and 640 by 360. The heading, the time scale and the main button were in view, and no tick or span's label overlapped. I read one reason of each of the 33 forms.
- A pinned and an undated timber in houses 1 and 1001, at 126 window sizes on both sides of each change of layout. All was in view, and the rings held still as the advice changed.
- Drags that leave the strip, or meet a right click, a key or a change of house, and slanted and upright swipes. Double clicks in the picture, at five speeds.
- A tab that was frozen while another took a pin back and pinned in house 2. Its next pin kept both changes.
- Ending a worn house and starting over by keys, dark mode, 24-pixel text on a laptop, and a processor slowed six times, where no press took half a second. Going through 999 houses without a reload left a heap of 9 MB.
