import random
import test_tabs { css, open_blank_tab, open_tab }
import ./playing { advice, ring_year, date, open_with_houses, pick, save_key, status }

with test_tabs

test "dates outlast a reload" {
  tab = open_tab("/")
  date(tab, "Hall ridge beam", 1959)
  tab.reload()
  expect status(tab) == "House 1: 1 of 15 timbers dated"
  expect tab.is_visible("The chain reaches back to 1871")
}

test "a pin that's refused isn't saved" {
  tab = playing.open_at(1366, 768)
  date(tab, "Hall ridge beam", 1958)
  expect advice(tab).starts_with("That's no better than chance") and tab.stored_keys(:local) == []
  date(tab, "Hall ridge beam", 1959)
  date(tab, "Loom room purlin", 1925)
  expect advice(tab).starts_with("That's no better than chance")
  expect tab.stored(:local, save_key)
    == `{"last_house":1,"pins":[[1,[{"site":"hall_ridge","year":1959}]]]}`
}

test "each house has its own family and dates, and the page reopens on the last one worked on" {
  tab = open_tab("/")
  date(tab, "Hall ridge beam", 1959)
  tab.click("Another house")
  expect status(tab) == "House 2: 0 of 15 timbers dated" and tab.count(css(".picked")) == 0
  expect tab.is_visible("So say the Thackerays. Are they right?")
  playing.date_by_hints(tab)
  tab.back()
  expect status(tab) == "House 1: 1 of 15 timbers dated" and tab.texts(css(".tag")) == ["1959"]
  expect status(open_tab("/")) == "House 2: 1 of 15 timbers dated"
}

// The dates come from the builder as the tests run it, and the page runs it as JavaScript.
test "a finished house of each story opens finished" {
  opened = HouseNumber(each(1, 2, 3, 4, 5, 6, 7, 8, 999))
  expect status(playing.open_with_dates(opened, 15)) == "House {opened}: 15 of 15 timbers dated"
}

test "an address that names no house opens the usual one" {
  tab = open_tab("/?house={each("0", "1000", "oak", "")}")
  expect status(tab) == "House 1: 0 of 15 timbers dated"
}

test "Back returns to the house that she left, even after a pin in the next one and a reload" {
  tab = playing.open_at(1366, 768)
  first_address = tab.address()
  date(tab, "Hall ridge beam", 1959)
  tab.click("Another house")
  playing.date_by_hints(tab)
  tab.reload()
  tab.back()
  expect status(tab) == "House 1: 1 of 15 timbers dated" and first_address == "/?house=1"
  tab.forward()
  expect status(tab) == "House 2: 1 of 15 timbers dated"
}

test "the house's number is filled in without a step in the history" {
  tab = playing.open_with_dates(2, 1)
  tab.visit("/?house=7")
  tab.visit("/?house=1000")
  expect status(tab) == "House 2: 1 of 15 timbers dated" and tab.address() == "/?house=2"
  tab.back()
  expect tab.address() == "/?house=7"
}

type Move = open | another_house | pin_elsewhere | reload | back | forward

test "an address always names its house, and shows it again whatever is pinned since" {
  set_time_limit(2m)
  var rng = random.new(each(1..=3))
  var history: List<HouseNumber> = [1], at = 0, last_pinned: HouseNumber = 1
  tab = open_tab("/")
  for _ in 0..30 {
    match Move.all[rng.below(Move.all.size)] {
      :open => {
        address = ["/", "/?house=", "/?house=oak", "/?house=1000", "/?house=3"][rng.below(5)]

        // A browser takes the address that it's already at as a reload.
        if address == tab.address() { continue }
        tab.visit(address)
        history = history[..=at] + [if address == "/?house=3" { 3 } else { last_pinned }]
        at += 1
      }
      :another_house => {
        tab.click("Another house")
        history = history[..=at] + [history[at] % 999 + 1]
        at += 1
      }
      :pin_elsewhere => {
        last_pinned = rng.between(1, 999)
        tab.store(:local, save_key, playing.save_of([last_pinned], 1))
      }
      :reload => tab.reload()
      :back if at > 0 => {
        tab.back()
        at -= 1
      }
      :forward if at < history.size - 1 => {
        tab.forward()
        at += 1
      }
      else => continue
    }

    expect status(tab).starts_with("House {history[at]}:")
    expect tab.address() == "/?house={history[at]}"
  }
}

test "another house opens on the whole house, with no timber left on the bench" {
  tab = open_tab("/")
  pick(tab, "Hall ridge beam")
  expect tab.count(css(".sample")) == 1
  tab.click("Another house")
  expect tab.count(css(".sample")) == 0 and tab.count(css(".whole-chain")) == 1
}

test "the last house leads round to the first" {
  tab = open_tab("/?house=999")
  tab.click("Another house")
  expect status(tab) == "House 1: 0 of 15 timbers dated"
}

test "the last worn house leads round to the first" {
  tab = open_tab("/?house=1999")
  tab.click("Another house")
  expect status(tab) == "House 1001: 0 of 15 timbers dated"
}

test "Harder house and Easier house lead between two houses, each with its own dates" {
  set_time_limit(2m)
  tab = playing.open_with_save(`{"last_house":1,"pins":[[1,[{"site":"hall_ridge","year":1959}]]]}`)
  expect status(tab) == "House 1: 1 of 15 timbers dated" and tab.count(css(".notice p")) == 0
  tab.click("Harder house")
  expect tab.address() == "/?house=1001" and status(tab) == "House 1001: 0 of 15 timbers dated"
  playing.date_by_hints(tab)
  tab.click("Easier house")
  expect status(tab) == "House 1: 1 of 15 timbers dated"
  for no_house in [1000, 2000] {
    tab.visit("/?house={no_house}")
    expect tab.address() == "/?house=1001" and status(tab) == "House 1001: 1 of 15 timbers dated"
  }
}

test "starting over asks first" {
  tab = open_tab("/")
  expect tab.is_disabled("Start over")
  date(tab, "Hall ridge beam", 1959)
  tab.click("Start over")
  tab.press("escape")
  expect status(tab) == "House 1: 1 of 15 timbers dated"
  tab.click("Start over")
  tab.click("Forget the dates")
  expect status(tab) == "House 1: 0 of 15 timbers dated"
  expect tab.is_visible("The chain reaches back to 1891")
}

test "Start over's question mentions answers only in a worn house" {
  (save, words) = each(
    (playing.save_of([1], 1), "Its timbers will be undated again. Other houses keep their dates."),
    (
      playing.save_with_answers(1001, 5),
      "Its timbers will be undated again, and its answers forgotten. Other houses keep theirs.",
    ),
  )
  tab = playing.open_with_save(save)
  tab.resize(1366, 768)
  tab.click("Start over")
  expect tab.is_visible(words)
}

test "starting over forgets the open house, and other houses keep their dates" {
  tab = open_with_houses([1, 2, 3], 4)

  // This is neither the first house nor the last one worked on.
  tab.visit("/?house=2")
  tab.click("Start over")
  tab.click("Forget the dates")
  for (number, dated) in [(1, 4), (2, 0), (3, 4)] {
    tab.visit("/?house={number}")
    expect status(tab) == "House {number}: {dated} of 15 timbers dated"
  }
}

test "going back to another house closes the question, and forgets neither" {
  tab = open_with_houses([2, 1], 4)
  tab.visit("/?house=1")
  tab.click("Another house")
  tab.click("Start over")
  expect tab.is_visible("Forget the dates")
  tab.back()
  expect not tab.is_visible("Forget the dates")
  expect status(tab) == "House 1: 4 of 15 timbers dated"
  tab.forward()
  expect status(tab) == "House 2: 4 of 15 timbers dated"
}

test "tabs on different houses stay on them, and don't save over each other" {
  first = open_with_houses([1, 2], 1)
  second = open_tab("/?house=1")
  first.click("Start over")
  date(second, "Loom room purlin", 1926)
  expect status(first) == "House 2: 1 of 15 timbers dated"
  first.click("Forget the dates")
  expect status(first) == "House 2: 0 of 15 timbers dated"
  expect status(second) == "House 1: 2 of 15 timbers dated"
}

test "a pin keeps a date that another tab saved before this one heard of it" {
  tab = open_tab("/")
  other = `[2,[{"site":"hall_ridge","year":1950}]]`
  tab.store(:local, save_key, `{"pins":[` + other + `]}`, is_heard: false)
  date(tab, "Hall ridge beam", 1959)
  expect tab.stored(:local, save_key)
    == `{"last_house":1,"pins":[` + other + `,[1,[{"site":"hall_ridge","year":1959}]]]}`
}

test "two tabs work on one chain, and one can start over under the other" {
  (first, second) = (open_tab("/"), open_tab("/"))
  pick(second, "Hall ridge beam")
  date(first, "Hall ridge beam", 1959)
  expect ring_year(second) == 1959 and not second.is_visible("Pin it here")
  date(second, "Loom room purlin", 1926)
  expect status(first) == "House 1: 2 of 15 timbers dated"
  first.click("Start over")
  first.click("Forget the dates")
  expect advice(second).starts_with("The chain doesn't reach")
}

test "a saved date that the rings don't bear out is dropped" {
  tab = open_blank_tab()
  pins = `{"site": "hall_ridge", "year": 1959}, {"site": "loom_purlin", "year": 1927}, {"site": "kitchen_joist", "year": 1705}`
  tab.store(:local, "rings-in-the-rafters", `{"pins": [[1, [` + pins + `]]]}`)
  tab.visit("/")
  expect tab.texts(css(".tag")) == ["1959"]
}

test "an impossible year in one house costs no other date, now or at the next save" {
  good = `[1, [{"site": "hall_ridge", "year": 1959}]]`
  damaged = `[2, [{"site": "hall_ridge", "year": 9999}, {"site": "dairy_sill", "year": 1850}]]`
  tab = playing.open_with_save(`{"last_house": 1, "pins": [` + good + ", " + damaged + "]}")
  expect tab.texts(css(".tag")) == ["1959"]
  date(tab, "Loom room purlin", 1926)
  expect tab.stored(:local, save_key)
    == `{"last_house":1,"pins":[[1,[{"site":"hall_ridge","year":1959},{"site":"loom_purlin","year":1926}]],[2,[{"site":"dairy_sill","year":1850}]]]}`
}

test "a save that can't be read at all is set aside, and the page starts afresh" {
  cut_short = `{"pins": [[1, [{"site": "hall_ri`
  tab = playing.open_with_save(cut_short)
  expect status(tab) == "House 1: 0 of 15 timbers dated"
  date(tab, "Hall ridge beam", 1959)
  tab.reload()
  expect status(tab) == "House 1: 1 of 15 timbers dated"
  expect tab.stored(:local, "{save_key}.unread") == cut_short
}

test "a timber whose saved date was wrong can be dated again, and that date lasts" {
  tab = playing.open_with_save(`{"pins": [[1, [{"site": "hall_ridge", "year": 1958}]]]}`)
  expect status(tab) == "House 1: 0 of 15 timbers dated"
  date(tab, "Hall ridge beam", 1959)
  tab.reload()
  expect tab.texts(css(".tag")) == ["1959"]
}

test "dates that a damaged one cut off from the chain come back when it's dated again" {
  tab = playing.open_with_dates(1, 15)
  finished = tab.stored(:local, save_key) else panic("nothing was saved")
  tab.store(:local, save_key, finished.replace("1959", each("9999", "1958")))
  tab.reload()
  expect status(tab) == "House 1: 0 of 15 timbers dated"
  date(tab, "Hall ridge beam", 1959)
  expect status(tab) == "House 1: 15 of 15 timbers dated"
  tab.reload()
  expect status(tab) == "House 1: 15 of 15 timbers dated"
}

test "a timber can be dated even if nothing can be saved" {
  tab = open_tab("/")
  tab.set_storage_full(true)
  date(tab, "Hall ridge beam", 1959)
  date(tab, "Loom room purlin", 1926)
  expect status(tab) == "House 1: 2 of 15 timbers dated"
}
