// The search box above the board, a rack and past requests.
import test_tabs { BrowserTab, css }
import server/scenarios
import ../share/sizes { Diameter, Length, Millimeters }
import ./bars { BarDetails }
import ./main { play }
import ./mills { Mills, Neighbors, ask_for, asking, deal, list_bar, neighbors, two_mills }
import ./needs { asking_for_need, saving }
import ./retiring { retiring_of }
import ./requests

with scenarios, test_tabs

// The number of each listed row's bar, from the lowest.
fn found(tab: BrowserTab, search: Str) -> List<Int> {
  tab.type("Search", search)
  tab.texts(css("tbody a")).map(link => link["bar ".size..].to_int() else never).sorted()
}

test "the board and a rack find a size as they write it, and a bar by its number" {
  play(() => {
    Neighbors { kay, mia, .. } = neighbors()
    board = mia.open_tab("/bars")
    expect found(board, "Ø80") == [2, 3, 4] and found(board, "Ø80 mm") == [2, 3, 4]
    expect found(board, "650 mm") == [3] and found(board, "en8 80") == [4]
    expect found(kay.open_tab("/rack"), "Ø80") == [3]
    for _ in 6..=11 { _ = list_bar(kay, 100, 1000) }
    board.reload()
    expect found(board, "bar 1") == [1]
  })
}

test "History finds just the pieces of the bar that a mail names" {
  play(() => {
    Neighbors { kay, eve, mia, .. } = neighbors()
    _ = deal(mia, asking(mia, 1, 400), kay, :collected, "")
    _ = deal(mia, asking(mia, 4, 610), eve, :collected, "")
    eve.send(retiring_of(eve, 4))
    tab = mia.open_tab("/requests?show=history")
    expect found(tab, "bar 1") == [1] and found(tab, "Bar 1") == [1]
    expect tab.has_text(css("tbody"), "EN8 Ø90 × 400 mm from bar 1")
    expect found(tab, "bar 4") == [4] and tab.is_visible("The bar was wrongly described.")
    expect found(tab, "bar 2").is_empty() and tab.has_text(css("main"), "No results")
  })
}

test "the board finds a size beside other words, but doesn't search a mark" {
  play(() => {
    Neighbors { mia, .. } = neighbors()
    _ = ask_for(mia, 1, 610)
    board = mia.open_tab("/bars")
    expect board.texts(css(".waiting-mark .badge")) == ["1 waiting, 610 mm"]
    expect found(board, "610 mm").is_empty() and found(board, "ø80 MM") == [2, 3, 4]
    expect found(board, "en8 Ø80 mm") == [4] and found(board, "east 800 mm") == [4]
  })
}

test "History finds a whole bar that was called off by its length, and not by what was asked" {
  play(() => {
    Neighbors { eve, mia, .. } = neighbors()
    _ = deal(mia, asking(mia, 4, 798), eve, :called_off, "")
    expect mia.send(Server.bars.one(4)).availability is :used_up
    tab = mia.open_tab("/requests?show=history")
    expect tab.has_text(css("tbody"), "EN8 Ø80 × 800 mm from bar 4")
    expect tab.texts(css(".outcome")) == ["Called off"]
    expect found(tab, "800 mm") == [4] and found(tab, "798").is_empty()
    expect list_bar(eve, 80, 800) == 6
  })
}

// ## Every row of every table

type Screen = board | rack | history | need

// Kay has twelve bars, whose sizes and places have each other's numbers in them. Mia has asked for
// 610 mm of each, for one need. Kay has declined the even ones, and Mia has withdrawn the rest.
fn open_twelve(screen: Screen) -> BrowserTab {
  Mills { kay, mia, .. } = two_mills()
  need = mia.send(saving("Tie bar 2"))
  for number in 1..=12 {
    _ = kay.send(Server.bars.add(BarDetails {
      grade: if number % 2 == 0 { :en8 } else { :aisi_1045 },
      diameter: diameter_to_list(number),
      length: length_to_list(number),
      place: if number == 5 { "Shelf M" } else { "Shelf 1" },
    }))

    id = mia.send(asking_for_need(mia, need, number))
    if number % 2 == 0 {
      kay.send(Server.requests.decline(id, "Try bar {13 - number}"))
    } else {
      mia.send(Server.requests.withdraw(id))
    }
  }

  match screen {
    :board => mia.open_tab("/bars")
    :rack => kay.open_tab("/rack")
    :history => kay.open_tab("/requests?show=history")
    :need => mia.open_tab("/needs/{need}")
  }
}

fn diameter_to_list(number: Int) -> Diameter { Millimeters(93 - number) + 0.5 }
fn length_to_list(number: Int) -> Length { Millimeters(1013 - number) }

test "each table finds every row by its sizes, and just that row by its bar" {
  set_time_limit(2m)
  screen = Screen.all[each(0..Screen.all.size)]
  play(() => {
    tab = open_twelve(screen)
    for number in 1..=12 {
      for search in ["bar {number}", " BAR  {number} ", "Bar{number}", "bar 0{number}"] {
        expect found(tab, search) == [number]
      }

      (diameter, length) = ("Ø{93 - number}.5", "{1013 - number} mm")
      for search in if screen is :board | :rack {
        [copy diameter, "{diameter} mm", length]
      } else {
        [copy diameter, "{diameter} mm", "{diameter} × 610 mm"]
      } {
        expect found(tab, search) == [number]
      }
    }

    for search in ["bar 0", "bar 13", "bar 99999999999999999999"] {
      expect found(tab, search).is_empty() and tab.has_text(css("main"), "No results")
    }

    expect found(tab, "").size == 12
  })
}

test "a search for a bar keeps to the filters" {
  screen = Screen.all[each(0..Screen.all.size)]
  (column, value) = if screen is :board | :rack {
    ("Grade", "EN8")
  } else {
    ("Outcome", "Declined")
  }

  play(() => {
    tab = open_twelve(screen)
    tab.click("Filter by {column}")
    tab.click(css("label", showing: value))
    tab.press("escape")
    expect found(tab, "bar 1").is_empty() and found(tab, "bar 2") == [2]
    expect found(tab, "") == [2, 4, 6, 8, 10, 12]
    _ = found(tab, "bar 1")
    tab.click("Reset")
    expect tab.count(css("tbody a")) == 12
  })
}

test "any other search finds neither more nor less for a row's units and number" {
  screen = each(Screen.rack, :history)
  play(() => {
    tab = open_twelve(screen)
    if screen is :rack {
      expect found(tab, "shelf m") == [5] and found(tab, "bar 12 en8") == [12]
      expect found(tab, "mm").is_empty()
    } else {
      expect found(tab, "try bar 11") == [2] and found(tab, "tie bar 2").size == 12
      expect found(tab, "12").is_empty()
    }
  })
}
