# Rings in the Rafters

The family says that their farmhouse went up in one summer. Date its fifteen timbers by their tree rings, and find out which rooms really did.

1. Pan and zoom through the attic and the cellar, and pick a glowing beam.
2. Drag its rings along the chain until they mirror it, and pin it. The arrow keys slide it too, and there are hints. Pointing at a bar, or stepping to it with the comma and the period, picks out its ring in the beam.
3. Each pin carries the chain further back from a freshly cut oak, which brings older beams within reach. The plan fills in with additions, repairs and reused wood.
4. When they're all dated, read the verdict and watch the house grow.

In houses 1 to 999, at `?house=1` and on, every beam has its bark and the page draws the conclusions. Houses 1001 to 1999 are worn, and there she judges the rooms herself. They all share one drawing, and each has its own weather and history. Dates and answers are saved in the browser.

It's written in Stet, whose pages are experimental, and it has only been tried in Chromium.

    stet run --watch     # serves it at http://127.0.0.1:8080
    stet prove           # proves the claims
    stet test            # runs the tests, some of them in Chromium
    stet test --scripts  # also checks the high-contrast themes
    stet release         # writes the site to site/dist

## Worn houses

Harder house leads from house N to N + 1000, and Easier house leads back. Another house goes round from 999 to 1, and from 1999 to 1001.

- **Lost rings.** Each tree had 9 to 41 rings of sapwood. A timber without bark has lost at least one ring, and she pins the last one that's left. At least eight timbers in each house have no bark, some with sapwood and some without.
- **A timber's span** is the first and last years at whose end it could have been cut, by its own last ring, sapwood and toolmarks. None was cut after 2025.
- **A room's span** is the first and last summers that fit its timbers. At least two were cut in the winter before. The third may be reused, so cut earlier, or a repair, cut at least 20 years after them. Just the reused ones have an empty mortise.
- **She judges** a room once its three timbers are pinned: Older if its whole span is before the family's year, Later if it's all after, As told if it's that year alone, and otherwise Can't tell. At most two rooms in a house can't be told. A wrong answer is refused. The right one is saved, and only then are the room's span, its color and its timbers' roles shown. A timber that may be either original or a repair stays "Dated".
- **A span can have a gap,** of years that no reading fits. If the family's year is in one, the answer is still Can't tell, since the room could be older or later. Once she has answered, its reason says that their year doesn't fit and gives the summers that do, and the verdict says that the room didn't go up then.
- **The ending** waits for all five answers. The replay shows each room and timber from the last year in which it could have gone in, and says "by" where that isn't the only one.

In every house, the list of rooms names each timber, and the plan grows with the picture during the replay.

## Taking a pin back

A pinned timber on the bench has Take it back beside the main button, in any house and whenever it was pinned.

- **The timber** is undated again. It stays on the bench and starts as a newly picked one does, away from its true year and with no hint, in any other tab too.
- **Its room** goes back to what its other pins show. A worn room's answer is forgotten, and she's asked again once all three are pinned. The verdict and the replay wait until the house is finished again.
- **It's saved at once,** and doesn't change which house was last pinned in.
- **Dates that rest on it are set aside.** The chain is made only of the oak and dated timbers, and no date stands unless the chain reaches it. So if the timber was the only link to older ones, they and their rooms show as undated too, and the bench says how many are waiting. Their dates and the other rooms' answers stay in the save, and come back by themselves once the chain reaches them. Start over forgets those too, and can be pressed even if they're all that the house has.

## The rules, and what's proved

The proofs cover the code that works out the dates, the findings and the save. What the page passes to that code, and what it draws and says from the answers, is only tested.

**Every ring is exactly one year.** A timber covers as many years as it has rings left, and losing some doesn't move the rest. The chain has one ring for each year, and that ring grew in that very year, in the oak or in a dated timber. It begins in the first year of the oldest of those.

**No beam was installed before its tree was cut.** Nor did any go in before its room was built. The findings never put a timber in before its tree could have been cut. The replay counts one as in place only after its tree was really cut, and once its room is shown.

**A house is kept only if each beam's true position is its clear best match.** The builder makes drafts, and each is checked at run time before it's used. Two rings agree when their widths, which run from 1 to 100, are within 9. A timber's true year is that of its last ring. For any house that passes, worn or not, and in whatever order its timbers are dated:

- Once the chain overlaps a timber by 40 rings, at least 85% of them agree at its true year. At any other year with that much overlap, no more than 60% do. Sliding can reach the true year, and always leaves 40 rings overlapping.
- A pin succeeds just when the timber is undated, the chain reaches it, and the year is the true one.
- Until the house is finished, there's always a timber that can be dated, or a room that can be judged.

**In houses 1 to 999, the findings are what really happened.**

- A room gets its year as soon as two of its timbers are dated to one winter, and no sooner. That's the year in which it was built, and it's rightly called older, later or as told.
- From then on, each of its dated timbers is rightly called original, reused or a repair. Each room and timber gets the right color.
- Once every timber is dated, nothing is left undecided. The verdict picks out the right rooms, and the replay counts each room and timber from its true year.

**In a worn house, the findings never say more than the evidence does.**

- A timber's span has exactly the years that its last ring, sapwood and toolmarks allow, and the true one is among them.
- A room's span takes in every summer that fits its timbers, the true one too. The same goes for the years in which a timber could have gone in. The replay counts each room and timber from the last of its years.
- A room's span begins and ends on summers that fit. That's proved of the function that works it out, and the step that hands it to the room is only tested.
- A timber is called original, reused or a repair just when nothing else fits, and then it really was.
- A room that's called Older, Later or As told really was. Can't tell means only that its span has the family's year and others too.
- A Can't tell room is left open just when some reading has the family's year, and otherwise their year is ruled out. Then they really are wrong about it, she has already answered, and both an older and a later summer fit. The summers that are found for its reason are just those that fit. Putting all that into words is only tested.
- A room takes an answer just when its three timbers are pinned and the answer is the right one for its span. Until then the findings give it no span or color, and its timbers no roles. The house is finished just when all five are answered. No other house has a question.

**Saved dates and answers are kept, and each house has its own.**

- What the page saves reads back as it was.
- A house reopens with just those of its saved dates that are true and that the chain reaches, whatever order they were saved in.
- Once a new pin is saved, the house reopens with that date, with every date that it had, and with none that wasn't saved. That holds even if the save had wrong ones.
- The step that saves a date can only be given a timber's true year, and the one that saves an answer only the right answer.
- A house reopens with just those of its saved answers that are right, and whose rooms are all pinned.
- Once a pin is taken back, the house reopens with that timber undated and ready to be dated again, and with no new date. Every other date stays if the chain still reaches it, and is otherwise set aside in the save. Every other room keeps its answer, unless one of its dates is set aside.
- Pinning that timber again brings back just the dates that she had, and every answer but its own room's.
- Adding a date or an answer changes no other house's. Nor does taking a pin back, which also leaves the house that was last pinned in as it was. Starting over forgets all of one house's, and none of another's.
- The page starts a house over only after the visitor has answered yes. Only that, pinning, answering and taking a pin back write to the save. These two rest on Stet's experimental model of a page. Which buttons set those off is only tested, so it isn't proved that a hint never pins a timber.

## What's only tested

- That the builder finds a house at all. Each takes at most 60 drafts, and each of the first 999 has an addition, two repairs and two reused timbers.
- That every worn house has eight timbers without bark, of both kinds, and at most two rooms that can't be told. That's also checked on every draft. Each answer is right for at least a tenth of all worn rooms.
- That each number gives the same house as when the page came out, which saved dates depend on. One hash covers every ring and year of the first 999, and another the worn ones.
- That a damaged save, if it's still JSON with a list of houses, loses only the parts that can't be read, and that one that can't be read at all brings the notice.
- That a house reopens with the same rings in its chain.
- That the page asks for a match at the year that she pinned, or a judgment of the answer that she gave, writes just that to the save, and changes the save only by the rules above. That it's the open house that's saved, reopened or forgotten, and the picked timber that's taken back, and that the browser keeps the text.
- That a timber that's taken back starts afresh on the bench, in each tab, and that a reload shows what she saw. That she can finish after any run of pins, answers and taking back, doing again only what she took back.
- That an address keeps its house through Back, Forward and reloads.
- All that's drawn or put into words: the rings on a beam's end, the bars, the plan, the clues, the verdict and the replay's captions. Page tests read those back, mostly in the first house. The plan and the beams are also read in one house of each of the eight stories. Sapwood, spans, the time scale and the reasons are read in a few worn houses.
- That no reason or verdict leaves the family's year open when the timbers rule it out, or rules it out when they allow it. Every room of every worn house is compared with a model that tries each reading.
- That the words give nothing away. Worn houses with the same evidence and different histories get the same findings, reasons and captions.
- Dragging, keys, where Tab stops, touch, double and held presses, hints, two tabs at once, turning the phone, and what's in view on each side of every change of layout.
- That each word, bar and swatch in the findings and on the bench can be made out with forced colors, light and dark. A page test can't force them, so test/high_contrast.mjs measures the pixels in Chromium, in house 1001.

## Choices where the brief is silent

- Trees are cut in winter and used green. So a room is dated to the summer after two of its timbers were cut, a younger timber is a repair, and an older one was reused.
- The pin that completes a worn room brings up its question at once. Not now puts it off. The list of rooms leads back to it, and so does the bench's main button, from one of that room's timbers or once every timber is pinned.
- In a worn house, a timber with bark shows its sapwood too. The rings that are left always fill a beam's end, and its neighbors' tags are hidden in a close-up. Under the whole chain, a timber's line and label end at its last ring.
- If a room's timbers leave the family's year open, the verdict says how many the family is "proved right" about, since they may be right about more.
- In the replay, a reused timber's tree is cut by the last year that its span and its room allow. A timber whose span runs to 2025 may go in "by 2026", so the present has a caption if she plays or slides up to it.
- A saved answer whose room isn't all pinned is dropped when she next pins in that room, so she's asked again. An answer doesn't change which house was last pinned in.
- Take it back doesn't ask first, since pinning the timber again, and answering for a worn room, undoes it.
- A pin adds only the rings that are older than the chain, and doesn't average the rest.
- The page says when a timber is too old for the chain so far, so that nobody searches for a match that isn't there.
- The oak was cut at the end of 2026. The named years, such as 1816, were really hard ones, but all the widths are made up. Trees here agree far better than real ones do, and don't grow more slowly with age.
- The address always names the open house, so Back, Forward, a reload and a bookmark stay on it. With no number, or one that isn't a house's, the page opens the house that was last pinned in, and fills in its number without a step in the history.
- In any window of at least 640 by 360, either way up, picking a beam leaves its whole end, its name, the sliding rings and the pin in view together. For a pinned beam, Take it back and the main button take the pin's place. A low window puts the bench's words beside the house, and the findings below. The frame's buttons keep clear of the beam, so in a narrow frame Whole house is just its icon, and the zoom buttons are stacked in a close-up. They go back to a row, below the beams, whenever the whole house is shown.
- A double tap or click on a beam or the oak ends in its close-up, whatever the second half lands on in the frame. That's a press that ends within 0.6 seconds and 24 pixels of the first.
- When the frame changes size, the picked beam or the oak is fitted to it again, unless she has panned or zoomed since picking it. The page scrolls to keep the close-up and the bench in view only if the close-up was in view before, so she's left at the findings if she was reading them.
- The arrows slide an undated timber from its rings or from any button beside them. A click or a tap on one of those leaves the focus on the rings, so Enter tries the pin. A button that she reaches by Tab takes Enter itself. But sliding from Show me, or from Hint onto a match, moves the focus to the rings, so that the next Enter tries the pin.
- How it works opens at its title, which has the focus. Tab goes on to Back to the house, and Escape closes it.
- In a high-contrast theme the findings keep their colors: in the plan, which has its own paper, and in the key, the list of rooms, the time scale and the gauge. The rest takes the theme's.
- Tab skips any beam, and the oak, that's wholly outside the frame. The camera doesn't follow the focus, and the list of rooms reaches every timber.
- The numbers on a timber's rings are at least 10 pixels high at any zoom. Every tenth ring keeps its dot, but a number that would crowd the one before is left out.
- Saved dates are pinned again on loading, in the order that they were found. One that's wrong or can't be read is dropped. Those that the chain reached only through it are set aside, as when a pin is taken back. A change to the builder or the weather would lose people's progress, and a test stops that.
- If the saved text can't be read at all, as when it isn't JSON, every house starts afresh, and the text isn't mended. A notice says so, and a screen reader announces it. She can dismiss it or play on, and it shows at each load until a new date is saved. That sets the text aside under `rings-in-the-rafters.unread`. A save that's read in part brings no notice, even if none of its dates could be read.
- Dates are kept in local storage. So a browser that's killed can lose its last minute of pins, and two tabs that save in the same instant can lose one.

## The code

It's all in site/src.

| Files | What they have |
|-|-|
| rings, timber, envelope, house, survey, findings, clues, years, evidence, readings | The rules and their claims. envelope explains how one check covers every order of dating |
| layout, weather, builder | The rooms, and making up a house |
| progress, estate, visit, camera, frame, flight, taps, replay | The page's state, and how it moves |
| scene, landscape, wings, furniture, measurements, beams, end_grain, grain | The picture of the house |
| bench, strip, whole_chain, time_scale | The matching and the judging |
| notebook, plan, telling, chronicle, top_bar, notice, guide | The findings and the words |

It uses Stet's look, icons, extra/zoomable, dialogs and tooltips. It leaves these parts:

- **extra/data_table,** since the five rooms are a fixed list in the plan's order, with nothing to sort or filter.
- **extra/gestures** for the bench, which needs one pointer's distance in whole years, and no pinch. It's left for a beam's double tap too, since it measures from an element's corner, and the first tap may scroll the page.
- **widgets/shortcuts,** since the bench's keys work only while the focus is on its rings or its buttons.
- **widgets/dialog** for a room's question, since she can put it off, and should see the plan take its color.
- **widgets/toasts,** since what a pin found should stay beside the rings. The notice about a save has a row of its own, since on a phone a toast would cover the rings or the beam until it was dismissed.
- **extra/panes** and **widgets/tabs,** since the house, the plan and the bench are meant to be seen together, and stack on a phone.
