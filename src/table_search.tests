// The search box above the board, a rack and past requests.
import test_tabs { BrowserTab, css }
import server/scenarios
import ./main { play }
import ./mills { Neighbors, asking, deal, list_bar, neighbors }
import ./retiring { retiring_of }

with scenarios, test_tabs

// The number of each listed row's bar, from the lowest.
fn found(tab: BrowserTab, search: Str) -> List<Int> {
  tab.type("Search", search)
  tab.texts(css("tbody a")).map(link => link["bar ".size..].to_int() else never).sorted()
}

test "the board and a rack find a size as they write it, and a bar by its number" {
  play(() => {
    Neighbors { kay, mia, .. } = neighbors()
    board = mia.open_tab("/bars")
    expect found(board, "Ø80") == [2, 3, 4] and found(board, "Ø80 mm") == [2, 3, 4]
    expect found(board, "650 mm") == [3] and found(board, "en8 80") == [4]
    expect found(kay.open_tab("/rack"), "Ø80") == [3]
    for _ in 6..=11 { _ = list_bar(kay, 100, 1000) }
    board.reload()
    expect found(board, "bar 1") == [1]
  })
}

test "History finds just the pieces of the bar that a mail names" {
  play(() => {
    Neighbors { kay, eve, mia, .. } = neighbors()
    _ = deal(mia, asking(mia, 1, 400), kay, :collected, "")
    _ = deal(mia, asking(mia, 4, 610), eve, :collected, "")
    eve.send(retiring_of(eve, 4))
    tab = mia.open_tab("/requests?show=history")
    expect found(tab, "bar 1") == [1] and found(tab, "Bar 1") == [1]
    expect tab.has_text(css("tbody"), "EN8 Ø90 × 400 mm from bar 1")
    expect found(tab, "bar 4") == [4] and tab.is_visible("The bar was wrongly described.")
    expect found(tab, "bar 2").is_empty() and tab.has_text(css("main"), "No results")
  })
}
