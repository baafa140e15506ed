import test_tabs { BrowserTab, role }
import ./playing { date, open_with_save, save_key, status }

with test_tabs

const words = "Your saved dates couldn't be read, so every house starts afresh."
const cut_short = `{"last_house":1,"pins":[[1,[{"site":"hall_ridge","year":1959}]]]`

fn has_notice(tab: BrowserTab) -> Bool { tab.texts(role(:alert)).has(words) }

test "she's told of a save that can't be read, until a new date is saved" {
  tab = open_with_save(cut_short)
  tab.resize(1366, 768)
  expect has_notice(tab) and status(tab) == "House 1: 0 of 15 timbers dated"
  date(tab, "Hall ridge beam", 1959)
  expect not has_notice(tab)
  tab.reload()
  expect not has_notice(tab) and status(tab) == "House 1: 1 of 15 timbers dated"
  expect tab.stored(:local, "{save_key}.unread") == cut_short
}

test "there's no notice on a first visit, or for a save that's read in part" {
  expect not has_notice(playing.open_at(1366, 768))
  tab = open_with_save(
    `{"pins":[[1,[{"site":"hall_ridge","year":1959},{"site":"x","year":1926}]]]}`
  )
  expect not has_notice(tab) and status(tab) == "House 1: 1 of 15 timbers dated"
}

test "dismissing the notice saves nothing, and lasts until the page is loaded again" {
  tab = open_with_save(cut_short)
  tab.click("Dismiss")
  tab.click("Another house")
  expect not has_notice(tab) and tab.stored(:local, save_key) == cut_short
  tab.reload()
  expect has_notice(tab)
}

test "wherever a save is cut short, she's told just when the page has lost her dates" {
  set_time_limit(2m)
  whole = playing.save_of([1], 1)
  tab = open_with_save(whole)
  for size in 0..whole.size by 8 {
    tab.store(:local, save_key, whole.first_bytes(size))
    expect not has_notice(tab) and status(tab) == "House 1: 1 of 15 timbers dated"
    tab.reload()
    expect has_notice(tab) and status(tab) == "House 1: 0 of 15 timbers dated"
    tab.store(:local, save_key, whole)
    expect not has_notice(tab) and status(tab) == "House 1: 1 of 15 timbers dated"
  }
}

test "she's told of any other text that's no save" {
  expect has_notice(open_with_save(each("oak", "null", "[]", `{"pins":3}`, `{"pins":[]}}`)))
}
