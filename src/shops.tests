import test_tabs { open_tab }
import server/scenarios
import ./account { join_by_form }
import ./main { play }

with scenarios

test "the first person to join finds no shops" with test_tabs {
  play(() => {
    tab = open_tab("/")
    join_by_form(tab, "ann")
    expect tab.is_visible("There are no shops yet. Yours can be the first.")
  })
}
