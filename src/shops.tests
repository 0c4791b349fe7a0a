import test_tabs { css, open_tab }
import server/scenarios { TestClient }
import ../share/sizes { SawWidth }
import ./account { join_by_form, joined }
import ./main { play }

with scenarios

// Returns the shop's id.
pub fn set_up_shop(founder: TestClient, name: Str, saw_width: SawWidth = 3) -> Text {
  founder.send(Server.shops.set_up(Details { name, town: "Sangli", phone: "555 0101", saw_width }))
}

test "the first person to join sets up a shop, and then changes its saw" with test_tabs {
  play(() => {
    tab = open_tab("/shop")
    join_by_form(tab, "kay")
    expect tab.is_visible("There are no shops yet. Yours can be the first.")
    tab.type("Shop name", "North Mill")
    tab.type("Town", "Karad")
    tab.type("Store phone", "555 0199")
    tab.type("Saw width", "0")
    tab.click("Set up the shop")
    expect tab.is_visible("Enter a width from 0.1 to 20 mm.")
    tab.type("Saw width", "3")
    tab.click("Set up the shop")
    expect tab.texts(css("h1")) == ["North Mill"]

    tab.type("Saw width", "1.6")
    tab.click("Save")
    expect tab.is_visible("Karad · 555 0199 · 1.6 mm saw")
  })
}

test "a shop can't take another's name, and nobody has two shops" {
  play(() => {
    (kay, sam) = (joined("kay"), joined("sam"))
    _ = set_up_shop(kay, "North Mill")
    expect set_up_shop(sam, " north MILL") fails e and e.field == "name"
    expect set_up_shop(kay, "East Mill") fails e and e.message.contains("Leave that one first")

    _ = set_up_shop(sam, "South Mill")
    south = sam.send(Server.shops.mine()).details
    renaming = Server.shops.update(Edit.of(south, Details { ..south, name: "North Mill" }))
    expect sam.send(renaming) fails e and e.field == "name"
  })
}

test "a stranger can't pass for a shop by typing its name with two spaces" {
  play(() => {
    _ = set_up_shop(joined("kay"), "North Mill")
    expect set_up_shop(joined("eve"), "North  Mill") fails e and e.field == "name"
  })
}
