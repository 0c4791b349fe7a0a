import test_tabs { css }
import server/scenarios { wait }
import ./account { signed_in }
import ./bars
import ./main { play }
import ./mills { ask_for, list_bar, three_keepers }
import ./people { id_of }
import ./search { pump_search }

with scenarios

test "a shop's bars leave the board while its only storekeeper is disabled" with test_tabs {
  play(() => {
    ((_, sam, eve), admin) = (three_keepers(), signed_in("admin"))
    _ = ask_for(sam, list_bar(eve, 80, 1000), 100)
    eve.send(Server.bars.set_held_back(list_bar(eve, 80, 1000), true))
    (finder, form) = (sam.open_tab(pump_search), sam.open_tab("/bars/1"))
    form.click("Ask for a length of bar 1")
    form.type("Length you need", "100")
    form.type("What it's for", "Juice pump")
    form.set_network(:late_request(2s))
    form.click("Send the request")
    admin.send(Server.people.set_disabled(id_of(admin, "eve"), true))
    wait(15s)
    expect finder.is_visible("No bar will do") and sam.send(Server.bars.board()).is_empty()
    expect form.has_text(css("body"), "East Mill has no storekeeper who can sign in")
    expect form.texts(css("main header .badge")) == ["No storekeeper"]

    tab = sam.open_tab("/requests?show=outgoing")
    expect tab.texts(css(".alert"))
      == ["Nobody can answer this, since East Mill has no storekeeper who can sign in."]
    tab.click("Withdraw")
    expect tab.is_visible("We asked (0)")

    admin.send(Server.people.set_disabled(id_of(admin, "eve"), false))
    wait(15s)
    expect finder.texts(css(".suggestion small")).first() == "Bar 1 at East Mill, Sangli"
    expect sam.send(Server.bars.board()).map(it => it.number) == [1]
  })
}
