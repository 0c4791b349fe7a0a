import test_tabs { css, open_tab }
import unicode
import server/backend { fake_user }
import server/saved_state
import server/scenarios { TestClient }
import ../share/sizes { SawWidth }
import ./account { join_by_form, joined }
import ./main { play }
import ./sample_rows { broken_rule, sample_state, shop_named }

with scenarios

// Returns the shop's id.
pub fn set_up_shop(founder: TestClient, name: Str, saw_width: SawWidth = 3) -> Text {
  founder.send(Server.shops.set_up(Details { name, town: "Sangli", phone: "555 0101", saw_width }))
}

test "the first person to join sets up a shop, and then changes its saw" with test_tabs {
  play(() => {
    tab = open_tab("/shop")
    join_by_form(tab, "kay")
    expect tab.is_visible("There are no shops yet. Yours can be the first.")
    tab.type("Shop name", "North Mill")
    tab.type("Town", "Karad")
    tab.type("Store phone", "555 0199")
    tab.type("Saw width", "0")
    tab.click("Set up the shop")
    expect tab.is_visible("Enter a width from 0.1 to 20 mm.")
    tab.type("Saw width", "3")
    tab.click("Set up the shop")
    expect tab.texts(css("h1")) == ["North Mill"]

    tab.type("Saw width", "1.6")
    tab.click("Save")
    expect tab.is_visible("Karad · 555 0199 · 1.6 mm saw")
  })
}

test "a shop can't take another's name, and nobody has two shops" {
  play(() => {
    (kay, sam) = (joined("kay"), joined("sam"))
    _ = set_up_shop(kay, "North Mill")
    expect set_up_shop(sam, " north MILL") fails e and e.field == "name"
    expect set_up_shop(kay, "East Mill") fails e and e.message.contains("Leave that one first")

    _ = set_up_shop(sam, "South Mill")
    south = sam.send(Server.shops.mine()).details
    renaming = Server.shops.update(Edit.of(south, Details { ..south, name: "North Mill" }))
    expect sam.send(renaming) fails e and e.field == "name"
  })
}

test "a stranger can't pass for a shop by typing its name with two spaces" {
  play(() => {
    _ = set_up_shop(joined("kay"), "North Mill")
    expect set_up_shop(joined("eve"), "North  Mill") fails e and e.field == "name"
  })
}

// Whether South Mill's storekeeper can rename it to this, and whether a newcomer can take it, while
// there's a North Mill.
fn may_take(name: ShopName) -> (Bool, Bool) {
  var db = sample_state(), tx = saved_state.fake_tx("sam", Moment.epoch())
  db.shops.put("north", shop_named("North Mill"))
  var other_db = copy db
  was = mine(fake_user("sam"), db).details
  details = Details { ..was, name }
  renamed = some(update(fake_user("sam"), edit db, Edit.of(was, details))) catch _ { none }
  founded = some(set_up(fake_user("new"), edit other_db, edit tx, details)) catch _ { none }
  (renamed is not none, founded is not none)
}

// Unicode's spaces, controls and characters that aren't drawn, and the blank of Braille.
fn inkless_chars() -> List<Char> {
  var found: List<Char> = ['\u{2800}']
  for ranges in [
    unicode.category_ranges("Z"),
    unicode.category_ranges("Cc"),
    unicode.property_ranges("Default_Ignorable_Code_Point"),
  ] {
    for bounds in (ranges else panic("Unicode has that name")).chunks(2) {
      for code in bounds[0]..=bounds[1] { found.push(Char(code)) }
    }
  }

  found
}

test "no character that leaves no ink makes a name, or makes a taken name a new one" {
  set_time_limit(2m)
  blanks = inkless_chars()
  expect blanks.size > 4000
  for blank in blanks {
    for text in ["North{blank}Mill", "Nor{blank}th Mill", "North Mill{blank}", "{blank}"] {
      if ShopName.of(text) is some(name) { expect (name, may_take(name)) == (name, (false, false)) }
    }
  }
}

test "a taken name isn't free in another form of its letters, or written backward" {
  name = each("Ｎorth Ｍill", "𝖭𝗈𝗋𝗍𝗁 Mill", "\u{202e}lliM htroN", "\u{2067}Mill\u{200f} North")
  expect may_take(name) == (false, false)
}

test "names that can be told apart are free, even with the joiners that some scripts need" {
  name = each("North Mill 2", "Nörth Mill", "North Mills", "सह्\u{200d}याद्री", "نی\u{200c}شکر")
  expect may_take(name) == (true, true)
}

test "a shop that an earlier release let in under a like name can still change its saw" {
  var before = sample_state()
  before.shops.put("south", shop_named("no rth"))
  was = mine(fake_user("sam"), before).details
  change = Edit.of(was, Details { ..was, saw_width: 4 })
  expect broken_rule(before, "sam", db => {
    _ = update(fake_user("sam"), edit db, change) catch e { panic("it was refused: {e}") }
  }) is none
}
