import icons { Icon }
import widgets/dialog
import ./estate
import ./guide { Guide }
import ./layout { Site }
import ./visit

pub view TopBar() {
  var is_guide_open = false
  live other_kind = if estate.house.is_worn { "Easier house" } else { "Harder house" }

  <header class="top">
    <img src="/icon.svg" alt="" width="28" height="28"/>
    <h1>"Rings in the Rafters"</h1>
    <p class="progress">
      "House {estate.number}: {estate.survey.dates.size} of {Site.all.size} timbers dated"
    </p>
    <button class="ghost" aria-label="How it works" on.click={@is_guide_open = true}>
      <Icon name={icons.book_open}/><span>"How it works"</span>
    </button>
    <button
      class="ghost"
      aria-label="Start over"
      disabled={estate.survey.dates.is_empty() and estate.set_aside.is_empty()}
      on.click={await start_over()}
    >
      <Icon name={icons.rotate_ccw}/><span>"Start over"</span>
    </button>
    <a class="button ghost" aria-label={@other_kind} href="?house={estate.counterpart}">
      <Icon name={if estate.house.is_worn { icons.chevrons_down } else { icons.chevrons_up }}/>
      <span>{@other_kind}</span>
    </a>
    <a class="button ghost" aria-label="Another house" href="?house={estate.next_number}">
      <Icon name={icons.signpost}/><span>"Another house"</span>
    </a>
  </header>
  if @is_guide_open { <Guide on.close={@is_guide_open = false}/> }
}

fn start_over() {
  asked_about = estate.number
  is_sure = await dialog.confirm(
    "Start this house over?",
    detail: if estate.house.is_worn {
      "Its timbers will be undated again, and its answers forgotten. Other houses keep theirs."
    } else {
      "Its timbers will be undated again. Other houses keep their dates."
    },
    accept: "Forget the dates",
    is_destructive: true,
  )

  // Back can change the house while the question is open.
  if not is_sure or estate.number != asked_about { return }
  estate.forget()
  visit.step_back()
}
