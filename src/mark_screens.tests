import calls { Edit }
import test_tabs { BrowserTab, css }
import server/scenarios { checkpoint, wait }
import ./mailboxes { first_lines_to }
import ./main { play }
import ./marks { two_bars }
import ./mills { Neighbors, ask_for, length_of }
import ./needs { Reason, asking_for_need }
import ./ranking { pump_shaft }
import ./requests
import ./search { pump_search }
import ./shops { Details }
import ./bars

with scenarios, test_tabs

const warning = "not enough for all"

// What every mark on the screen says.
fn all_marks(tab: BrowserTab) -> List<Text> { tab.texts(css(".waiting-mark .badge")) }

// What the mark says in that bar's suggestion or row.
fn mark_of(tab: BrowserTab, number: Int) -> List<Text> {
  link: Text = "a[href='/bars/{number}']"
  tab.texts(
    css(".suggestion:has({link}) .waiting-mark .badge, tr:has({link}) .waiting-mark .badge")
  )
}

fn suggested(tab: BrowserTab) -> List<Text> { tab.texts(css(".suggestion a")) }

const both_bars: List<Text> = ["EN8 Ø80 × 1000 mm", "EN8 Ø90 × 2000 mm"]

test "a bar is marked in a search, on the board, on its own page and on its rack" {
  play(() => {
    Neighbors { kay, eve, sam, mia } = two_bars()
    tabs = [sam.open_tab(pump_search), sam.open_tab("/bars"), kay.open_tab("/rack")]
    page = sam.open_tab("/bars/1")
    expect tabs.all(tab => all_marks(tab).is_empty()) and all_marks(page).is_empty()

    _ = ask_for(mia, 1, 610)
    wait(15s)
    expect suggested(tabs[0]) == both_bars
    for tab in tabs {
      expect mark_of(tab, 1) == ["1 waiting, 610 mm"] and mark_of(tab, 2).is_empty()
    }

    expect all_marks(page) == ["1 waiting, 610 mm"]
    page.visit("/bars/2")
    expect all_marks(page).is_empty()

    // The request isn't East Mill's to see.
    for address in [pump_search, "/bars", "/bars/1"] {
      tab = eve.open_tab(address)
      expect tab.screen().contains("Bar 1") and all_marks(tab).is_empty()
    }
  })
}

test "an exact fit has no warning, and an agreed piece no longer counts" {
  play(() => {
    Neighbors { kay, sam, mia, .. } = two_bars()
    (mias, sams) = (ask_for(mia, 1, 610), ask_for(sam, 1, 387))
    tabs = [sam.open_tab("/bars/1"), kay.open_tab("/rack")]
    for tab in tabs { expect all_marks(tab) == ["2 waiting, 997 mm"] }

    kay.send(Server.requests.agree(mias, ""))
    wait(15s)
    expect length_of(kay, 1) == 387
    for tab in tabs { expect all_marks(tab) == ["1 waiting, 387 mm"] }

    kay.send(Server.requests.decline(sams, ""))
    wait(15s)
    for tab in tabs { expect all_marks(tab).is_empty() }
  })
}

test "a marked bar can be asked for beyond its length, and keeps its place" {
  play(() => {
    Neighbors { kay, sam, mia, .. } = two_bars()
    mias = ask_for(mia, 1, 610)
    tab = sam.open_tab("/bars/1")
    tab.click("Ask for a length of bar 1")
    tab.type("Length you need", "387.01")
    tab.type("What it's for", "Roller")
    tab.click("Send the request")
    tab.visit(pump_search)
    expect suggested(tab) == both_bars and mark_of(tab, 1) == ["2 waiting, 997.01 mm", warning]

    kay.send(Server.requests.agree(mias, ""))
    tab.visit("/bars/1")
    expect all_marks(tab) == ["1 waiting, 387.01 mm", warning]

    sam.open_tab("/requests?show=outgoing").click("Withdraw")
    wait(15s)
    expect all_marks(tab).is_empty()
  })
}

test "the rack counts every shop's requests, follows the saw, and keeps a mark off the board" {
  play(() => {
    Neighbors { kay, eve, mia, .. } = two_bars()
    _ = [ask_for(mia, 2, 610), ask_for(eve, 2, 700), ask_for(kay, 2, 685)]
    wait(1m)
    (tab, since) = (kay.open_tab("/rack"), checkpoint())
    expect mark_of(tab, 2) == ["3 waiting, 1995 mm", warning]

    was = kay.send(Server.shops.mine()).details
    _ = kay.send(Server.shops.update(Edit.of(was, Details { ..was, saw_width: 2.5 })))
    wait(15s)
    expect mark_of(tab, 2) == ["3 waiting, 1995 mm"]

    kay.send(Server.bars.set_held_back(2, true))
    wait(1m)
    expect tab.is_visible("Off the board") and mark_of(tab, 2) == ["3 waiting, 1995 mm"]
    for name in ["kay", "eve", "sam", "mia"] { expect first_lines_to(name, since).is_empty() }
  })
}

test "meeting a need clears the marks of its other requests, in a search that's open" {
  play(() => {
    Neighbors { kay, sam, mia, .. } = two_bars()
    id = mia.send(Server.needs.save(pump_shaft, [], Reason { purpose: "Pump shaft" }))
    asked = [1, 2].map(number => mia.send(asking_for_need(mia, id, number)))
    (need_tab, search_tab) = (mia.open_tab("/needs/{id}"), sam.open_tab(pump_search))
    for number in [1, 2] {
      expect mark_of(need_tab, number) == ["1 waiting, 610 mm"]
      expect mark_of(search_tab, number) == ["1 waiting, 610 mm"]
    }

    kay.send(Server.requests.agree(asked[0], ""))
    wait(15s)
    expect suggested(search_tab) == ["EN8 Ø90 × 2000 mm"] and all_marks(search_tab).is_empty()
  })
}
