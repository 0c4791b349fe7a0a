import test_tabs { BrowserTab, css }
import server/scenarios { wait }
import ./account { joined }
import ./main { play }
import ./mills { Mills, Neighbors, ask_for, list_bar, neighbors, two_mills }
import ./ranking { pump_shaft }
import ./request_lists
import ./requests

with scenarios

// This searches for an EN8 shaft of Ø75 × 600 mm, which needs Ø80 × 610 mm.
pub const pump_search = "/?grade=en8&diameter=75&length=600&turn=5&cut=10"

test "a machinist gets the bars that cover a shaft, least waste first" with test_tabs {
  play(() => {
    Mills { kay, sam, mia } = two_mills()
    _ = [list_bar(sam, 100, 700), list_bar(kay, 80, 2000), list_bar(kay, 90, 611)]
    _ = [list_bar(kay, 79, 900), list_bar(kay, 75, 900), list_bar(kay, 120, 609)]
    _ = list_bar(kay, 80, 610, grade: :en9)
    kay.send(Server.bars.set_held_back(list_bar(kay, 80, 610), true))

    tab = mia.open_tab("/")
    expect tab.texts(css(".offers strong")) == ["EN8, 6 bars", "EN9, 1 bar"]
    expect tab.is_visible("Thickest Ø120 mm, longest 2000 mm")
    tab.type("Grade", "en8")
    tab.type("Diameter", "75")
    tab.type("Length", "600")
    tab.click("Find bars")
    expect tab.address() == pump_search
    expect tab.is_visible("You need EN8, at least Ø80 × 610 mm.")
    expect tab.texts(css(".suggestion a"))
      == ["EN8 Ø80 × 2000 mm", "EN8 Ø90 × 611 mm", "EN8 Ø100 × 700 mm"]
    expect tab.texts(css(".suggestion .badge")) == ["Least waste", "Your own rack"]
    expect tab.is_visible("Other EN8 bars: 2 too thin, 1 too short.")

    // The shaft weighs 20.81 kg, and Ø80 × 613, Ø90 × 611 and Ø100 × 615 weigh 24.19, 30.51 and
    // 37.92.
    expect tab.texts(css(".waste strong")) == ["3.38 kg", "9.70 kg", "17.1 kg"]
    expect tab.texts(css(".waste small"))
      == ["shaved away (14%)", "shaved away (32%)", "shaved away (45%)"]
    expect tab.is_visible("The whole bar, 611 mm, with no cut")
      and tab.is_visible("85 mm stays listed")
  })
}

test "a suggestion is drawn to scale" with test_tabs {
  play(() => {
    Mills { kay, mia, .. } = two_mills()
    _ = list_bar(kay, 100, 1000)
    tab = mia.open_tab(pump_search)
    expect tab.texts(css("figcaption span"))
      == ["Shaft", "Piece 610 mm", "Saw 3 mm", "387 mm stays listed"]
    for (part, size) in [
      ("piece", "width: 61%"), ("steel", "width: 38.7%"), ("shaft", "width: 98.4%"),
      ("shaft", "height: 75%"),
    ] {
      expect (tab.attribute(css(".bar .{part}"), "style") else "").contains(size)
    }
  })
}

test "a larger allowance rules a bar out, and Back returns to the earlier search" with test_tabs {
  play(() => {
    Mills { kay, mia, .. } = two_mills()
    _ = list_bar(kay, 80, 620)
    tab = mia.open_tab(pump_search)
    (field, was, typed) = each(("For turning", "5", "5.5"), ("For cutting", "10", "21"))
    tab.type(field, typed)
    tab.click("Find bars")
    expect tab.is_visible("No bar will do")
    tab.back()
    expect tab.is_visible("1 bar will do")
      and tab.value(field) == was
      and tab.value("Grade") == "en8"
  })
}

test "a long list keeps its best twenty, and a stranger gets none" with test_tabs {
  play(() => {
    kay = two_mills().kay
    for extra in reverse 0..23 { _ = list_bar(kay, sizes.Millimeters(80 + extra), 1000) }
    found = kay.send(Server.search.suggest(pump_shaft))
    expect found.suggestions.size == 20 and found.more == 3
    expect found.suggestions[0].listing.number == 23 and found.suggestions[19].listing.number == 4
    tab = kay.open_tab(pump_search)
    expect tab.is_visible("23 bars will do")
      and tab.is_visible("Not shown: 3 more, none with less waste.")
    expect joined("mal").send(Server.search.suggest(pump_shaft)) fails e and e.kind is :forbidden
  })
}

test "a remainder is suggested at its new size, until it's too short" {
  play(() => {
    Mills { kay, mia, .. } = two_mills()
    number = list_bar(kay, 80, 1000)
    kay.send(Server.requests.agree(ask_for(mia, number, 387), ""))
    expect mia.send(Server.search.suggest(pump_shaft)).suggestions.map(it => it.split)
      == [Split { piece: 610, sawn_away: 0, remainder: 0 }]

    kay.send(Server.requests.agree(ask_for(mia, number, 0.01), ""))
    found = mia.send(Server.search.suggest(pump_shaft))
    expect found.suggestions.is_empty() and found.too_short == 1 and found.more == 0
  })
}

// ## Other grades

pub fn numbers_in(found: Found) -> List<Int> { found.suggestions.map(it => it.listing.number) }

test "a search takes in just the grades that it names, each once, and up to three others" {
  play(() => {
    mia = neighbors().mia
    plain = mia.send(Server.search.suggest(pump_shaft))
    expect numbers_in(plain) == [4, 1] and plain.too_thin == 0
    expect mia.send(Server.search.suggest(pump_shaft, [:en8])) == plain

    wider = mia.send(Server.search.suggest(pump_shaft, [:aisi_1045]))
    expect numbers_in(wider) == [2, 4, 1] and wider.too_thin == 1 and wider.too_short == 0
    repeats: List<Grade> = [:aisi_1045, :en8, :aisi_1045, :en3, :en9, :en3]
    expect mia.send(Server.search.suggest(pump_shaft, repeats)) == wider
    expect mia.send(Server.search.suggest(pump_shaft, [:aisi_1045, :en3, :en9, :en19])) fails e
      and e.message == "Name up to three other grades."
  })
}

test "several grades share one list of twenty, and the counts cover them all" {
  play(() => {
    kay = two_mills().kay
    grades: List<Grade> = [:en8, :en9, :en19, :en24]
    for i in 0..24 {
      _ = list_bar(kay, sizes.Millimeters(80 + i), 1000, grade: grades[i % 4])
    }

    for grade in grades + [:en3] {
      _ = [list_bar(kay, 79, 900, grade: grade), list_bar(kay, 80, 609, grade: grade)]
    }

    found = kay.send(Server.search.suggest(pump_shaft, [:en24, :en9, :en19]))
    expect numbers_in(found) == List.filled_by(20, i => i + 1)
    expect found.more == 4 and found.too_thin == 4 and found.too_short == 4
  })
}

pub fn name_grade(tab: BrowserTab, label: Str) {
  tab.type("Other grades", label)
  tab.click(css("[role=option]", text: label))
}

test "a bar of another grade is marked, is asked for in its own, and stays in the address"
    with test_tabs {
  play(() => {
    Neighbors { eve, mia, .. } = neighbors()
    tab = mia.open_tab(pump_search)
    expect tab.texts(css(".suggestion a")) == ["EN8 Ø80 × 800 mm", "EN8 Ø90 × 1000 mm"]
    name_grade(tab, "AISI 1045")
    name_grade(tab, "EN9")
    tab.click("Find bars")
    expect tab.address() == "{pump_search}&also=en9&also=aisi_1045"
    tab.reload()
    tab.click("Find bars")
    expect tab.is_visible("You need EN8, EN9 or AISI 1045, at least Ø80 × 610 mm.")
    expect tab.texts(css(".suggestion a"))
      == ["AISI 1045 Ø80 × 700 mm", "EN8 Ø80 × 800 mm", "EN8 Ø90 × 1000 mm"]
    expect tab.texts(css(".suggestion .badge")) == ["Least waste", "Another grade"]
    expect tab.has_text(css(".best"), "Another grade")
    expect tab.is_visible("Other EN8, EN9 or AISI 1045 bars: 1 too thin, 0 too short.")

    tab.click("Ask for a length of bar 2")
    tab.type("What it's for", "Juice pump")
    tab.click("Send the request")
    expect eve.send(Server.request_lists.open()).map(it => it.shaft)
      == [some(Shaft { ..pump_shaft, grade: :aisi_1045 })]
  })
}

test "the form refuses a fourth other grade, and an address may repeat one" with test_tabs {
  play(() => {
    address: Text = "{pump_search}&also=en3&also=en9&also=en8&also=en9&also=aisi_1045"
    tab = neighbors().mia.open_tab(address)
    expect tab.is_visible("3 bars will do")
    name_grade(tab, "EN19")
    tab.click("Find bars")
    expect tab.has_text(css("form"), "Name up to three other grades.") and tab.address() == address
    tab.visit("{address}&also=en19")
    expect tab.is_visible("Name up to three other grades.") and tab.count(css(".suggestion")) == 0
  })
}

test "the form's other grades follow the address, even on a slow network" with test_tabs {
  play(() => {
    tab = neighbors().mia.open_tab(pump_search)
    tab.set_network(:late_request(2s), only: "suggest")
    name_grade(tab, "AISI 1045")
    tab.click("Find bars")
    wait(10s)
    expect tab.has_text(css(".other-grades"), "AISI 1045") and tab.is_visible("3 bars will do")
    tab.back()
    wait(10s)
    expect not tab.has_text(css(".other-grades"), "AISI 1045") and tab.is_visible("2 bars will do")
  })
}

test "on a phone, each search brings its results into view" with test_tabs {
  set_time_limit(2m)
  play(() => {
    tab = neighbors().mia.open_tab("/")
    tab.resize(390, 640)
    tab.type("Grade", "en8")
    tab.type("Length", "600")
    tab.set_network(:late_request(2s), only: "suggest")

    // The second search is the same as the first, and the third finds nothing.
    for (diameter, heading) in [
      ("75", "2 bars will do"), ("75", "2 bars will do"), ("200", "No bar will do"),
    ] {
      tab.type("Diameter", diameter)
      tab.click("Find bars")
      wait(5s)
      expect 0.0 <= tab.bounding_box(css("h2", text: heading)).y < 400.0
    }

    expect not tab.overflows_horizontally(css("html"))
  })
}
