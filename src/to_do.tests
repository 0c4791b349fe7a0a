import test_tabs { css }
import server/scenarios { becomes_true }
import ./account { joined }
import ./crew
import ./main { play }
import ./mills { Mills, ask_for, list_bar, two_mills }
import ./requests
import ./shops

test "the menu counts only what this person has to answer" with scenarios, test_tabs {
  play(() => {
    Mills { kay, sam, mia } = two_mills()
    (north, south) = (list_bar(kay, 80, 1000), list_bar(sam, 80, 1000))
    tab = sam.open_tab("/")
    expect tab.count(css("nav .count")) == 0

    _ = [ask_for(kay, south, 100), ask_for(mia, south, 100), ask_for(sam, north, 100)]
    sam.send(Server.requests.agree(ask_for(kay, south, 100), ""))
    joined("abe").send(Server.crew.ask_to_join(sam.send(Server.shops.mine()).id))
    expect becomes_true(15s, () => tab.texts(css("nav .count")) == ["2 waiting", "1 waiting"])
    expect mia.open_tab("/").count(css("nav .count")) == 0
  })
}
