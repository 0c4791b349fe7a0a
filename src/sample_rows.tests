// A small State, for tests that edit rows directly, and the means to ask the rules about an edit.
import server/private_rows { Private }
import server/saved_state
import ../share/searches { Search }
import ../share/sizes { Length, Stretch }
import ./bar_rows { Bar, Cut }
import ./need_rows { Brief, Need }
import ./ranking { pump_shaft }
import ./request_rows { Ask, Request, Status }
import ./shop_rows { Job, Shop, Worker }
import ./state { State }

// Kay is the storekeeper at North, where Max is a machinist and Abe has asked to join. Sam is the
// storekeeper at South. Bar 1 is North's, and Sam has twice asked for 600 mm of it.
pub fn sample_state() -> State {
  var db = State {}
  for id in ["north", "south"] { db.shops.put(id, shop_named(id)) }
  employ(edit db, "kay", "north", :storekeeper)
  employ(edit db, "max", "north", :machinist)
  employ(edit db, "abe", "north", :applicant)
  employ(edit db, "sam", "south", :storekeeper)
  db.bars.put(1, north_bar())
  for id in ["first", "second"] { set_request(edit db, id, :waiting) }
  db
}

pub const sams_ask: Ask = Ask {
  asker_id: "sam",
  supplier_id: "north",
  bar_number: 1,
  grade: :en8,
  diameter: 80,
  length: 600,
  shaft: none,
  purpose: "Pump shaft",
  is_urgent: false,
  at: Moment.epoch(),
}

pub fn set_request(edit db: State, id: Str, status: Status, ask: Ask = sams_ask) {
  db.requests.put(id, Private("south", Request { ask, status, updated_at: Moment.epoch() }))
}

pub fn set_warned(edit db: State, id: Str, status: Status) {
  request = Request { ask: sams_ask, status, updated_at: Moment.epoch(), is_warned: true }
  db.requests.put(id, Private("south", request))
}

pub const sams_brief: Brief = Brief {
  saver_id: "sam",
  search: Search { shaft: pump_shaft, other_grades: [:aisi_1045] },
  purpose: "Pump shaft",
  is_urgent: false,
  at: Moment.epoch(),
}

pub fn set_need(edit db: State, id: Str, status: need_rows.Status, brief: Brief = sams_brief) {
  db.needs.put(id, Private("south", Need { brief, status }))
}

pub fn retired_bar() -> Bar { Bar { ..north_bar(), is_retired: true } }

pub fn cut_for(request_id: Str, piece: Length, sawn_away: Stretch) -> Cut {
  Cut { request_id, piece, sawn_away, at: Moment.epoch() }
}

// Records a cut of bar 1, with none of the checks that agreeing makes.
pub fn force_cut(edit db: State, cut: Cut, remainder: Stretch) {
  db.bars.put(1, Bar { ..north_bar(), length: remainder, cuts: north_bar().cuts + [cut] })
}

pub fn north_bar() -> Bar {
  Bar {
    shop_id: "north",
    grade: :en8,
    diameter: 80,
    length: 1000,
    uncut_length: 1203,
    cuts: [cut_for("earlier", 200, 3)],
    place: "",
    note: "",
    listed_at: Moment.epoch(),
  }
}

pub fn shop_named(name: Str) -> Shop { Shop { name, town: "Sangli", phone: "1", saw_width: 3 } }

pub fn employ(edit db: State, user_id: Str, shop_id: Str, job: Job) {
  db.workers.put(user_id, Worker { shop_id, job })
}

// Returns whether the rules let `user_id` make this edit to the sample.
pub fn is_allowed(user_id: Str, role: Int = 0, make_edit: fn(edit State)) -> Bool {
  broken_rule(sample_state(), user_id, role, make_edit) is none
}

// Returns the name of the first rule that this edit breaks. Where rules overlap, test the name, or
// one could be lost behind another.
pub fn broken_rule(before: State, user_id: Str, role: Int = 0, make_edit: fn(edit State)) -> Text? {
  var after = copy before, tx = saved_state.fake_tx(user_id, Moment.epoch(), role)
  make_edit(edit after)
  saved_state.run_rules(before, after, edit tx)
  tx.broken_rule.map(rule => Text(rule.text()))
}

// The rule that Kay breaks, if any, by agreeing to a request for `asked` with this cut. Her bar is
// 1,000 mm long, and her saw is 3 mm wide.
pub fn rule_against_cut(asked: Length, piece: Length, sawn_away: Stretch, left: Stretch) -> Text? {
  ask = Ask { ..sams_ask, length: asked }
  var before = sample_state()
  set_request(edit before, "first", :waiting, ask)
  broken_rule(before, "kay", db => {
    force_cut(edit db, cut_for("first", piece, sawn_away), left)
    set_request(edit db, "first", :agreed, ask)
  })
}
