# Rings in the Rafters

Rings in the Rafters is a web page where you date an old farmhouse by its tree rings. The family says that the whole house went up in one summer. You match the wide and narrow rings of its fifteen timbers against rings whose years are known, and find out which of its five rooms really did.

## Running it

The page is written in Stet, and has no server of its own. Run these from this folder.

    stet run --watch     # serves the page at http://127.0.0.1:8080
    stet prove           # proves the claims
    stet test            # runs the tests, some of them in Chromium
    stet test --scripts  # also checks the high-contrast themes
    stet release         # writes the site to site/dist

## An example: dating the dairy

1. Run `stet run --watch`, and open <http://127.0.0.1:8080/?house=1>. Under the house is the *bench*, which shows the *chain*: one ring for each year that's known so far. At first those are the rings of a freshly cut oak, so it says "The chain reaches back to 1891".
2. Press **Find a beam**. The hall ridge beam's rings now hang under the chain, with the last of them at 1945.
3. Drag them to **1959**, or use the arrow keys, which go ten years at a time with Shift. The rings mirror the chain, and the bench says "That's a match. Pin it!"
4. Press **Pin it here**. *Pinning* gives a timber its date and adds its older rings to the chain, which brings older timbers within reach.
5. Press **Next beam**, and pin the loom room purlin at **1926**. In the same way, pin the dairy purlin at **1896**, and then the dairy sill at **1896**.

Two timbers from one winter date their room. The dairy takes its color on the plan, and the list of rooms says "1897, 93 years later", since the family said 1804. Date the other eleven to read the verdict, and to watch a replay of the house growing.

## The houses

All the houses share one drawing, and each has its own weather and history. In houses 1 to 999, every timber has its bark, and the page draws the conclusions.

Houses 1001 to 1999 are *worn*. Most of their timbers have lost their outer rings, so they can only be dated to a *span* of years, and the visitor judges each room herself. She has three clues. *Sapwood*, the pale band of rings just under a tree's bark, limits how many rings are missing. The marks of an axe or a saw say roughly when a timber was cut. An empty *mortise*, the slot for a joint, shows that it came from another building.

## What's proved

The proofs cover the code that works out the dates, the findings and the save, for every house and every order of play.

- **Every ring is exactly one year.** A timber covers as many years as it has rings, and losing some doesn't move the rest. The chain has one ring for each year back to its oldest, and that ring grew in that very year, in the oak or in a dated timber.
- **No beam was installed before its tree was cut,** or before its room was built. The findings never put one in before its tree could have been cut, and the replay never counts one before it was cut or before its room is shown.
- **Each timber's true year is its clear best match,** by the figures under [Matching](#matching). Every house is checked as it's made, and it's proved that the check is enough. Sliding can reach the true year, and a pin succeeds just when the timber is undated, the chain reaches it and the year is true.
- **She's never stuck.** Until the house is finished, there's a timber to date or a room to judge.
- **With bark, the findings are what really happened.** A room gets its true year as soon as two of its timbers are dated to one winter, and no sooner. From then on it and its dated timbers have their true roles and colors. In a finished house, the verdict picks out the right rooms, and the replay counts everything from its true year.
- **In a worn house, the findings never say more than the evidence does.** A timber's span has exactly the years that its clues allow. A room's span takes in every summer that fits, and the years in which a timber went in do likewise, so the truth is never left out. A timber is given a role just when no other fits. A room takes only its right answer, and has no findings until then.
- **The family is never misjudged.** A room that's called older, later or as told really was. In a room that can't be told, their year is left open if it fits and ruled out if it doesn't, and the summers that are found for its reason are just those that fit.
- **Her work is kept.** A save reads back as it was, and only a true date or a right answer can be passed to the step that saves it. A house reopens with just the saved dates that are true and that the chain reaches, and just the right answers whose rooms are all pinned. A new pin is kept and costs her no other date, even if the save had wrong ones.
- **Taking a pin back loses no other date.** Each one stays or is set aside, and the timber can be dated again at once. Doing so brings back every date, and every answer but its own room's.
- **Each house keeps its own work.** No pin, answer, taking back or starting over changes another house's.
- **A house is started over only after she says yes,** and only that, pinning, answering and taking back write to the save. This rests on Stet's experimental model of a page.

## What's only tested

- Everything that's drawn or put into words is only tested. Page tests read it back, mostly in house 1 and a few worn houses. In all 999 worn houses, what's said of the family's year is compared with a model that tries every possibility. Worn houses with the same evidence and different histories are tested to get the same words.
- So is the wiring: that the page passes the open house, the picked timber, her year and her answer to the proved code, and that the browser keeps the result. It isn't proved, for instance, that a hint never pins a timber.
- So are the pointer, the keys, the focus, the address, two tabs at once, and what's in view at each size. test/high_contrast.mjs measures the pixels under forced colors, which a page test can't turn on.
- The builder is tested to find every house within 60 drafts, and to give it the mix of timbers and answers that's described below. Two hashes check that each number still gives the house that it always has, since saved dates depend on that.
- Tests show that a damaged save loses only what can't be read, and that a house reopens with the same rings in its chain.
- A worn room's span is proved to begin and end on summers that fit, but only in the function that works it out. Handing that span to the room is tested.

## The rules

### Houses and addresses

- Each house with bark has an addition, two repairs and two reused timbers.
- A worn house has at least eight timbers without bark, some with sapwood and some without, and at most two rooms that can't be told. Each answer is right for at least a tenth of all worn rooms.
- Harder house leads from house N to N + 1000, and Easier house leads back. Another house goes round from 999 to 1, and from 1999 to 1001.
- The address always names the open house, so Back, Forward, a reload and a bookmark stay on it. If it names none, the page opens the house that was last pinned in, and fills in its number without a step in the history. Answering or taking a pin back doesn't change which house that is.

### Matching

- The oak was cut at the end of 2026. A timber is pinned by the last ring that it has left. A pin adds only the rings that are older than the chain, and doesn't average the rest.
- Two rings agree when their widths, which run from 1 to 100, are within 9. The chain reaches a timber once it overlaps it by 40 rings, and sliding always leaves that many overlapping. The page says when a timber is still too old, so that nobody searches in vain.
- A house is kept only if at least 85% of those rings agree at each timber's true year, and no more than 60% at any other.

### Findings

- Trees are cut in winter and used green, so at least two of a room's three timbers were cut in the winter before it went up. The third may be reused, so cut earlier, or a repair, cut later. Just the reused ones have an empty mortise.
- The list of rooms names each timber. The verdict and the replay are offered only while every timber is pinned and every worn room is judged.
- The replay shows each room and timber, in the picture and the plan, from the last year in which it could have gone in. It says "by" if that isn't the only one. A reused timber's tree is cut by the last year that its span and its room allow. If a timber goes in "by 2026", the present has a caption when she plays or slides up to it.

### Worn houses

- Each tree had 9 to 41 rings of sapwood, and a timber without bark has lost at least one ring. None was cut after 2025, and a repair was cut at least 20 years after its room's own timbers.
- A timber's span runs from the first to the last year at whose end it could have been cut. A room's runs from the first to the last summer that fits its three timbers.
- A room's third pin brings up its question, and Not now puts it off. The list of rooms leads back to it. So does the bench's main button, from one of that room's timbers or once every timber is pinned.
- The answer is Older if the room's whole span is before the family's year, Later if it's all after, As told if it's that year alone, and otherwise Can't tell. A wrong answer is refused. The right one is saved, and shows the room's span, its color and its timbers' roles. A timber that may be either original or a repair stays "Dated".
- The family's year may be inside a span and still not fit. The answer is Can't tell even so, since the room could be older or later. Its reason then gives the summers that do fit, and the verdict says that it didn't go up in that year.
- If any room leaves their year open, the verdict says how many the family is "proved right" about.

### Taking a pin back

- Any pinned timber on the bench has Take it back, which doesn't ask first and is saved at once. In every tab, the timber starts again away from its true year and with no hint.
- Its room goes back to what the other pins show. A worn room's answer is forgotten, and she's asked again.
- No date stands unless the chain reaches it. So dates that rested on the timber are *set aside*: they and their rooms show as undated, and the bench says how many are waiting. They stay in the save with their answers, and come back when the chain reaches them.

### Saving

- Dates and answers are saved in the browser. Start over forgets all of one house's, even if they're all set aside.
- On loading, dates are pinned again in the order that they were found. One that's wrong or can't be read is dropped, and those that rest on it are set aside. An answer whose room isn't all pinned is dropped when she next pins there.
- If the saved text can't be read at all, every house starts afresh, and a notice says so, to a screen reader too. She can dismiss it, but it shows at each load until a new date is saved. That moves the old text to `rings-in-the-rafters.unread`.

### Keys, pointers and the focus

- The arrows slide an undated timber from its rings or from any button beside them. Pointing at a bar, or stepping to it with the comma and the period, picks out its ring in the beam.
- Enter on the rings tries the pin, and a click or a tap on a button beside them leaves the focus on the rings. A button that she reaches by Tab takes Enter itself. But sliding from Show me, or from Hint onto a match, moves the focus to the rings.
- Tab skips a beam or the oak if it's wholly outside the picture's frame. The camera doesn't follow the focus, and the list of rooms reaches every timber.
- A double tap or click on a beam or the oak ends in its close-up, whatever the second half lands on in the frame. That's a press that ends within 0.6 seconds and 24 pixels of the first.
- How it works opens with the focus on its title. Tab goes on to Back to the house, and Escape closes it.

### What's shown

- In any window of at least 640 by 360, either way up, picking a beam leaves its whole end, its name, its rings and the bench's buttons in view together. A low window has the bench's words beside the house, and the findings below.
- The frame's buttons keep clear of the beams. In a narrow frame, Whole house is just its icon, and the zoom buttons are stacked in a close-up and go back to a row for the whole house.
- When the frame changes size, a close-up is fitted to it again, unless she has panned or zoomed since picking it. The page scrolls to keep it and the bench in view only if it was in view before.
- The numbers on a timber's rings are at least 10 pixels high. Every tenth ring has a dot, but a number that would crowd the one before is left out.
- In a worn house, a timber shows its sapwood even if it has bark. The rings that are left fill its end, and its neighbors' tags are hidden in a close-up. Under the whole chain, its line and label end at its last ring.
- In a high-contrast theme, the plan, its key, the list of rooms, the time scale and the gauge keep their colors. The rest takes the theme's.

## Known limits

- Stet's pages are experimental. This one has only been tried in Chromium, with phones and high contrast emulated, and never with a screen reader.
- The save is in local storage. A browser that's killed can lose its last minute of pins, and two tabs that save in the same instant can lose one.
- A save that's read in part brings no notice, even if none of its dates could be read. One that can't be read at all isn't mended.
- A change to the builder or the weather would lose people's progress, since a save holds only a house's number, dates and answers.
- The named years, such as 1816, were really hard ones, but all the widths are made up. Trees here agree far better than real ones do, and don't grow more slowly with age.

## The code

The code and its tests are in site/src.

| Files | What they have |
|-|-|
| rings, timber, envelope, house, survey, clues | Matching and pinning. envelope explains how one check covers every order of dating |
| years, evidence, readings, findings | What a timber shows, and what can be concluded from that |
| layout, weather, builder | The rooms, and making up a house |
| progress, salvage, reopening, kept_work | Changing the save, reading it, reopening a house, and the proofs that her work is kept |
| app, estate, visit, camera, frame, flight, taps, replay | The page's state, and how it moves |
| scene, landscape, wings, furniture, measurements, beams, end_grain, grain | The picture of the house |
| bench, controls, strip, whole_chain, time_scale | The bench. controls has its buttons, its keys and its focus |
| notebook, plan, telling, chronicle, top_bar, notice, guide | The findings and the words |
| playing.tests, measuring.tests, example.tests | The steps, the measurements and the handwritten houses that tests share |

The page uses Stet's look, icons, extra/zoomable, dialogs and tooltips. It leaves these parts:

- **extra/data_table,** since the five rooms are a fixed list, with nothing to sort or filter.
- **extra/gestures,** since the bench needs only one pointer's distance in whole years. It also measures from an element's corner, which the first half of a double tap may scroll away.
- **widgets/shortcuts,** since the bench's keys work only while the focus is on its rings or its buttons.
- **widgets/dialog** for a room's question, since she can put it off, and should see the plan take its color.
- **widgets/toasts,** since what a pin found should stay beside the rings, and on a phone a toast about the save would cover them.
- **extra/panes** and **widgets/tabs,** since the house, the plan and the bench are meant to be seen together.
