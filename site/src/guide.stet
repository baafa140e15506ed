import widgets/dialog { Dialog }
import ./estate
import ./readings { repair_gap }
import ./rings { chance_percent, least_overlap, match_percent, present }
import ./timber { least_sapwood, most_sapwood }

pub view Guide(on.close) {
  <Dialog aria-label="How it works" on.close={on.close()}>
    // In a small window, the guide would open at its end if the button had the focus.
    <h2 tabindex="-1" autofocus>"How to date a house"</h2>
    <p>
      "A tree adds one ring a year, wide if the year was good and narrow if it was bad. Neighbors share their weather, so they share their pattern."
    </p>
    <ol>
      <li>
        <b>"Look around. "</b>
        "Drag the house to pan, and scroll or pinch to zoom. Pick a glowing beam in the attic or the cellar."
      </li>
      <li>
        <b>"Slide it. "</b>
        "Drag its bars along the chain until they mirror it. At the true year at least {match_percent}% of the rings agree, and at any other no more than {chance_percent}% do."
      </li>
      <li>
        <b>"Pin it. "</b>
        "Its older rings carry the chain further back. A beam glows once the chain overlaps it by {least_overlap} years."
      </li>
      if estate.house.is_worn {
        <WornSteps/>
      } else {
        <li>
          <b>"Read the plan. "</b>
          "Builders used green wood, so a room went up in the summer after two of its timbers were cut. A younger timber is a repair, and an older one was reused."
        </li>
      }
    </ol>
    <p>
      "To try a pinned beam again, pick it and press " <b>"Take it back"</b>
      ", which also sets aside any dates that rest on it until the chain reaches them again."
    </p>
    <p class="muted">
      "At the bench, " <kbd>"←"</kbd> " and " <kbd>"→"</kbd> " slide by a year, or by ten with "
      <kbd>"Shift"</kbd> ", and " <kbd>"Enter"</kbd> " pins. To find a bar's ring in the beam, "
      "point at it, or step to it with " <kbd>","</kbd> " and " <kbd>"."</kbd> "."
    </p>
    <button class="primary" on.click={on.close()}>"Back to the house"</button>
  </Dialog>
}

view WornSteps() {
  <li>
    <b>"Allow for lost rings. "</b>
    "Each tree had {least_sapwood} to {most_sapwood} rings of pale sapwood under its bark. A timber without bark has lost at least one ring, and with no sapwood it may have lost many more. So its last ring, sapwood and toolmarks give a span: the years at whose end it could have been cut. None was cut after {present - 1}."
  </li>
  <li>
    <b>"Weigh a room's three timbers. "</b>
    "At least two were cut in the winter before it went up. The third may instead be reused, so cut earlier, or a repair, cut at least {repair_gap} years after them. Only reused timbers have an empty mortise, and they all do. The room's span runs from the first to the last summer that fits all this."
  </li>
  <li>
    <b>"Judge the room. "</b>
    "You can put it off, or try again. The right answer colors the plan, and the verdict waits for all five."
    <ul>
      <li><b>"Older: "</b>"its whole span is before the family's year."</li>
      <li><b>"Later: "</b>"it's all after."</li>
      <li><b>"As told: "</b>"it's that year alone."</li>
      <li><b>"Can't tell: "</b>"anything else, whatever really happened."</li>
    </ul>
    "A timber that could be either original or a repair stays “Dated”. The replay shows each room and timber from the last year in which it could have gone in."
  </li>
}
