import test_tabs { css, role }
import server/scenarios
import ./main { play }
import ./mills { Mills, ask_for, list_bar, two_mills }
import ./bars
import ./request_lists
import ./requests

with scenarios

test "a storekeeper who finds that a cut bar is another grade isn't led to grant it twice"
    with test_tabs {
  play(() => {
    Mills { kay, sam, .. } = two_mills()
    kay.send(Server.requests.agree(ask_for(sam, list_bar(kay, 80, 1000), 600), ""))
    tab = kay.open_tab("/bars/1")
    tab.click("Correct")
    tab.type(role(:field, "Grade"), "en19")
    tab.click("Save")
    expect tab.has_text(css("dialog"), "If they're wrong, retire it as wrongly described.")

    tab.click("Cancel")
    tab.click("Retire as wrongly described")
    tab.click("Retire it")
    expect tab.has_text(css(".alert"), "Measure what's there and list it anew")
    expect sam.send(Server.request_lists.open()).is_empty()
    expect kay.send(Server.bars.set_held_back(1, false)) fails e and e.kind is :invalid
  })
}
