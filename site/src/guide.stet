import widgets/dialog { Dialog }
import ./rings { chance_percent, least_overlap, match_percent }

pub view Guide(on.close) {
  <Dialog aria-label="How it works" on.close={on.close()}>
    <h2>"How to date a house"</h2>
    <p>
      "A tree adds one ring a year, wide if the year was good and narrow if it was bad. Neighbors share their weather, so they share their pattern."
    </p>
    <ol>
      <li>
        <b>"Look around. "</b>
        "Drag the house to pan, and scroll or pinch to zoom. Pick a glowing beam in the attic or the cellar."
      </li>
      <li>
        <b>"Slide it. "</b>
        "Drag its bars along the chain until they mirror it. At the true year at least {match_percent}% of the rings agree, and at any other no more than {chance_percent}% do."
      </li>
      <li>
        <b>"Pin it. "</b>
        "Its older rings carry the chain further back. A beam glows once the chain overlaps it by {least_overlap} years."
      </li>
      <li>
        <b>"Read the plan. "</b>
        "Builders used green wood, so a room went up in the summer after two of its timbers were cut. A younger timber is a repair, and an older one was reused."
      </li>
    </ol>
    <p class="muted">
      "At the bench, " <kbd>"←"</kbd> " and " <kbd>"→"</kbd> " slide by a year, or by ten with "
      <kbd>"Shift"</kbd> ", and " <kbd>"Enter"</kbd> " pins. To find a bar's ring in the beam, "
      "point at it, or step to it with " <kbd>","</kbd> " and " <kbd>"."</kbd> "."
    </p>
    <button class="primary" autofocus on.click={on.close()}>"Back to the house"</button>
  </Dialog>
}
