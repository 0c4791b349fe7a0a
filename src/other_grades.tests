// Text that's left in the Other grades field when Find bars is pressed.
import test_tabs { BrowserTab, css }
import server/scenarios
import ../share/grades { Grade }
import ./main { play }
import ./mills { neighbors, two_mills }
import ./search { name_grade }
import ./needs

with scenarios, test_tabs

// No bar is EN24.
const en24_search = "/?grade=en24&diameter=75&length=600&turn=5&cut=10"
const pick_from_list = "Pick a grade from the list."

fn find_with(tab: BrowserTab, typed: Str) {
  tab.type("Other grades", typed)
  tab.press("tab")
  tab.click("Find bars")
}

fn is_picked(tab: BrowserTab, label: Str) -> Bool { tab.is_visible("Remove: {label}") }

test "a grade's whole name counts as picked, and stays through a reload and in a need" {
  set_time_limit(2m)
  play(() => {
    mia = neighbors().mia
    is_typed_first = each(false, true)
    tab = mia.open_tab(if is_typed_first { "/" } else { en24_search })
    expect is_typed_first or tab.is_visible("No bar will do")
    tab.type("Other grades", " aisi 1045 ")
    if is_typed_first {
      tab.type("Grade", "en24")
      tab.type("Diameter", "75")
      tab.type("Length", "600")
    }

    tab.click("Find bars")
    for _ in 0..2 {
      expect tab.texts(css(".suggestion a")) == ["AISI 1045 Ø80 × 700 mm"]
      expect tab.is_visible("Another grade")
      expect is_picked(tab, "AISI 1045") and tab.value("Other grades") == ""
      tab.reload()
    }

    tab.click("Save as a need")
    tab.type("What it's for", "Juice pump")
    tab.click("Save the need")
    expect mia.send(Server.needs.list()).map(it => it.search.grades()) == [[:en24, :aisi_1045]]
  })
}

test "other text stops the search, and stays in the field with a message until it's put right" {
  set_time_limit(2m)
  play(() => {
    tab = neighbors().mia.open_tab(en24_search)
    tab.type("Length", "500")
    for typed in ["1045", "brass"] {
      find_with(tab, typed)
      expect tab.address() == en24_search and tab.value("Other grades") == typed
      expect tab.has_text(css(".other-grades"), pick_from_list)
    }

    name_grade(tab, "AISI 1045")
    tab.click("Find bars")
    expect tab.is_visible("You need EN24 or AISI 1045, at least Ø80 × 510 mm.")
    expect not tab.has_text(css("form"), pick_from_list)
  })
}

test "a typed grade is refused if it's a fourth, and doesn't count if it's a repeat" {
  set_time_limit(2m)
  play(() => {
    tab = neighbors().mia.open_tab(en24_search)
    for label in ["EN3", "EN9", "EN19"] { name_grade(tab, label) }
    find_with(tab, "EN8")
    expect tab.has_text(css("form"), "Name up to three other grades.")
    expect tab.address() == en24_search
    find_with(tab, "en9")
    expect tab.texts(css(".suggestion a")) == ["EN19 Ø80 × 650 mm"]
  })
}

type Spelling = exact | lower_case | spaced | cut_short | extended | blank

fn spelled(grade: Grade, spelling: Spelling) -> Text {
  match spelling {
    :exact => grade.label
    :lower_case => grade.label.lower_ascii()
    :spaced => "  {grade.label}\u{a0}"
    :cut_short => grade.label[1..]
    :extended => "{grade.label} EN8"
    :blank => "  "
  }
}

fn address_with(others: [Grade]) -> Text {
  Text(en24_search) + others.map(it => "&also={it.name}").join("")
}

// Each grade is typed in each way, after none, one, two or three have been picked.
test "a search uses just the grades that its form shows, or says why it didn't run" {
  set_time_limit(5m)
  spelling = Spelling.all[each(0..Spelling.all.size)]
  play(() => {
    tab = two_mills().mia.open_tab("/")
    for grade in Grade.all {
      picked = [Grade.en9, :en31, :ss_304][..(Int(grade) + Int(spelling)) % 4]
      tab.visit("{address_with(picked)}")
      find_with(tab, spelled(grade, spelling))
      shown = Grade.all.filter(it => picked.has(it) or (it == grade and spelling is not :blank))
      others = shown.filter(it => it != :en24)
      is_unclear = spelling is :cut_short | :extended
      if is_unclear or others.size > 3 {
        expect tab.has_text(
          css("form"),
          if is_unclear { pick_from_list } else { "Name up to three" },
        )
        expect tab.address() == address_with(picked)
        expect tab.value("Other grades") == spelled(grade, spelling)
      } else {
        expect tab.address() == address_with(others) and tab.value("Other grades") == ""
        expect Grade.all.filter(it => is_picked(tab, it.label)) == others
      }
    }
  })
}
