// Follows README.md's example, so change the two together.
import test_tabs { BrowserTab, css, open_tab, role }
import server/scenarios { wait }
import ./account { join_by_form }
import ./main { play }

with scenarios, test_tabs

fn open_new_shop(person: Str, shop: Str) -> BrowserTab {
  tab = open_tab("/", browser: person)
  join_by_form(tab, person)
  tab.type("Shop name", shop)
  tab.type("Town", "Karad")
  tab.type("Store phone", "555 0101")
  tab.type("Saw width", "3")
  tab.click("Set up the shop")
  tab
}

test "two newcomers get from an empty board to an agreed cut" {
  play(() => {
    kay = open_new_shop("kay", "North Mill")
    kay.click("Our rack")
    kay.type(role(:field, "Grade"), "en8")
    kay.type(role(:field, "Diameter"), "90")
    kay.type(role(:field, "Length"), "1000")
    kay.click("List it")

    sam = open_new_shop("sam", "South Mill")
    sam.type("Grade", "en8")
    sam.type("Diameter", "75")
    sam.type("Length", "600")
    sam.click("Find bars")
    expect sam.is_visible("1 bar will do")
    sam.click("Ask for a length of bar 1")
    expect sam.value("Length you need") == "610"
    sam.type("What it's for", "Pump shaft")
    sam.click("Send the request")

    kay.click(css("nav a", showing: "Requests"))
    kay.click("Agree")
    kay.click("Agree the cut")
    wait(15s)
    expect sam.is_visible("This piece is yours to collect.")
    sam.click("Board")
    expect sam.has_text(css("tbody"), "387 mm")
  })
}
