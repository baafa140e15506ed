// The family's story, beside what the timbers have said so far.
import ./estate
import ./findings
import ./layout { Room, Site }
import ./plan { Plan }
import ./telling { Tone }
import ./visit

const keyed: List<Tone> = [:as_told, :older, :added, :repair, :reused]
const keyed_if_worn: List<Tone> = [:cant_tell, :unexplained]

pub view Notebook() {
  <aside class="notebook" aria-label="Findings">
    <figure>
      <blockquote>"“The whole house went up in one summer, in {estate.house.legend}.”"</blockquote>
      <figcaption>"So say the {estate.house.family}s. Are they right?"</figcaption>
    </figure>
    <Plan/>
    <ul class="key" aria-label="Key to the plan">
      for tone in keyed { <li class="tone-{tone.name}">{tone.label}</li> }
      if estate.house.is_worn {
        for tone in keyed_if_worn { <li class="tone-{tone.name}">{tone.label}</li> }
      }
      <li class="attic">"Attic"</li>
      <li class="cellar">"Cellar"</li>
    </ul>
    <ul class="rooms">
      for room in Room.all {
        <li>
          <div>
            <b>{room.label}</b>
            <Finding room={room}/>
          </div>
          for site in room.sites() { <Chip site={site}/> }
        </li>
      }
    </ul>
  </aside>
}

// In a worn house, this leads to the room's time scale.
view Finding(room: Room) {
  words = telling.about_room(estate.survey, room)

  if estate.survey.awaits_answer(room) {
    <button
      class="verdict waiting link"
      aria-label="{room.label}: judge it"
      on.click={visit.ask(room)}
    >
      "Judge it"
    </button>
  } else if estate.survey.has_question(room) {
    <button class="verdict link" aria-label="{room.label}: {words}" on.click={visit.ask(room)}>
      {words}
    </button>
  } else {
    <span class="verdict">{words}</span>
  }
}

view Chip(site: Site) {
  tone = telling.timber_tone(estate.survey, site)
  cut = findings.years_cut(estate.survey, site)
  standing = visit.standing(site)
  called = if estate.house.is_worn { telling.role_label(estate.survey, site) } else { tone.label }
  state = if cut is some(span) {
    "cut {span.when()}, {called.lower_ascii()}"
  } else {
    standing.label
  }

  <button
    class="chip plain tone-{tone.name} {standing.name}"
    aria-label="{site.label()}, {state}"
    aria-current={if visit.picked == site { "true" }}
    data-tip="{site.label()}, {state}"
    on.click={visit.pick(site)}
  >
    <small>{site.part}</small>
    <span>
      if cut is some(span) { {span.brief()} } else { "?" }
    </span>
  </button>
}
