import test_tabs { css }
import server/scenarios { wait }
import ./main { play }
import ./mills { Neighbors, neighbors }
import ./needs { ask_three_times, asking_for_need, saving }
import ./request_lists
import ./requests
import ./search { pump_search }

with scenarios, test_tabs

test "a machinist saves a search, asks three times, and sees why two requests ended" {
  play(() => {
    Neighbors { kay, eve, mia, .. } = neighbors()
    tab = mia.open_tab("{pump_search}&also=aisi_1045")
    tab.click("Save as a need")
    tab.type("What it's for", "Juice pump")
    tab.click("The mill is stopped until this is made")
    tab.click("Save the need")
    expect tab.texts(css("main header h1, main header p, main header .badge"))
      == ["Juice pump", "EN8 or AISI 1045, Ø75 × 600 mm", "Mill stopped", "Open"]
    expect tab.is_visible("Nobody has been asked.")
    expect tab.texts(css(".suggestion a"))
      == ["AISI 1045 Ø80 × 700 mm", "EN8 Ø80 × 800 mm", "EN8 Ø90 × 1000 mm"]
    for number in [1, 2, 4] {
      tab.click("Ask for a length of bar {number}")
      expect tab.value("Length you need") == "610" and tab.is_visible("It's for: Juice pump")
      tab.click("Send the request")
    }

    expect tab.texts(css(".suggestion .status")) == ["Asked", "Asked", "Asked"]
    expect tab.texts(css(".request h3 a")) == [
      "EN8 Ø90 × 610 mm from bar 1",
      "AISI 1045 Ø80 × 610 mm from bar 2",
      "EN8 Ø80 × 610 mm from bar 4",
    ]

    // Kay's screen is out of date by the time that she confirms.
    store = kay.open_tab("/requests")
    store.click("Agree")
    store.set_network(:late_request(2s))
    store.click("Agree the cut")
    eve.send(Server.requests.agree(eve.send(Server.request_lists.open())[0].id, ""))
    wait(15s)
    expect store.has_text(css("body"), "That request has been withdrawn.")
    store.click("History")
    expect store.texts(css("td:has(.outcome)")) == ["Withdrawn"]

    expect tab.texts(css("main header .badge")) == ["Mill stopped", "Met"]
    expect tab.count(css(".suggestion, main header button")) == 0
    expect tab.texts(css(".request .status")) == ["Agreed"]
    why = List<Text>.filled(2, "Another piece was agreed for this need.")
    expect tab.texts(css(".outcome + small")) == why
    tab.visit("/requests?show=history")
    expect tab.texts(css(".outcome + small")) == why
  })
}

test "a waiting request leads to its need, which is cancelled once that's confirmed" {
  play(() => {
    Neighbors { kay, sam, mia, .. } = neighbors()
    id = mia.send(saving())
    _ = mia.send(asking_for_need(mia, id, 1))
    tab = sam.open_tab("/requests?show=outgoing")
    tab.click("See its need")
    tab.click("Cancel this need")
    tab.click("Keep it")
    expect tab.texts(css("main header .badge")) == ["Open"]
    tab.click("Cancel this need")
    tab.click("Yes, cancel it")
    expect tab.texts(css("main header .badge")) == ["Cancelled"]
      and tab.count(css(".suggestion")) == 0
    expect tab.texts(css(".outcome + small")) == ["The need was cancelled."]
    expect kay.open_tab("/needs/{id}").texts(css("h1")) == ["Your shop has no such need."]
  })
}

test "the list has open and met needs first, stopped mills and then the oldest" {
  play(() => {
    Neighbors { kay, sam, mia, .. } = neighbors()
    tab = sam.open_tab("/")
    tab.click("Needs")
    expect tab.is_visible("Your shop has no needs. Any search can be saved as one.")
    sam.send(Server.needs.cancel(mia.send(saving("Cancelled", is_urgent: true))))
    (_, asked) = ask_three_times(mia)
    kay.send(Server.requests.agree(asked[0], ""))
    _ = [mia.send(saving("Spare")), sam.send(saving("Roller", is_urgent: true))]
    _ = [mia.send(saving("Fan", is_urgent: true)), kay.send(saving("North's"))]
    wait(15s)
    expect tab.texts(css("tbody a")) == ["Roller", "Fan", "Pump shaft", "Spare", "Cancelled"]
    expect tab.texts(css("tbody td:nth-child(3)")) == ["Open", "Open", "Met", "Open", "Cancelled"]
    tab.click("Spare")
    expect tab.texts(css("h1")) == ["Spare"]
  })
}
