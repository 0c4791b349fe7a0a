// The bars that shops have listed.
import calls { Edit }
import server/backend { Now, Tx, User }
import ../share/cutting { Stock }
import ../share/grades { Grade }
import ../share/sizes { Diameter, Length, Stretch, mm }
import ./access { Member }
import ./attendance { is_attended }
import ./bar_rows { Bar, Note, Place }
import ./bar_steps { details_of }
import ./shops
import ./state { State }
import ./word_of_bars { tell_of_bar }

// So code that could break the `where` on `Bar` has to go in bar_steps.stet, where it's proved.
must only panic explicitly

pub type Availability = bar_rows.Availability

// What a storekeeper says about a bar.
pub data BarDetails {
  grade: Grade,
  diameter: Diameter,
  length: Length,
  place: Place = "",
  note: Note = "",
}

pub data Listing {
  key number: Int,
  stock: Stock,
  availability: Availability,
  place: Place,
  note: Note,
  listed_at: Moment,
  shop: shops.Details,
  is_ours: Bool,
  editable: BarDetails?,  // none unless the viewer may correct it
}

pub fn listing(
  db: State,
  viewer: Member,
  number: Int,
  bar: Bar,
  availability: Availability,
) -> Listing {
  may_edit = viewer.keeps_store_of(bar.shop_id) and bar.length > 0 and not bar.is_retired
  Listing {
    number,
    stock: bar.stock(),
    availability,
    place: bar.place,
    note: bar.note,
    listed_at: bar.listed_at,
    shop: shops.details_of(db, viewer, bar.shop_id),
    is_ours: bar.shop_id == viewer.shop_id,
    editable: if may_edit { details_of(bar) } else { none },
  }
}

export query board(user: User, db: State) -> List<Listing> {
  viewer = access.member(db, user)
  access.board(db, viewer).map(((number, bar)) => listing(db, viewer, number, bar, :on_board))
}

// All of the user's shop's bars, on the board or not, apart from those that are retired.
export query rack(user: User, db: State) -> List<Listing> {
  viewer = access.member(db, user)
  is_shop_attended = is_attended(db, viewer.shop_id)
  access.rack(db, viewer).map(((number, bar)) => {
    listing(db, viewer, number, bar, bar.availability(is_shop_attended))
  })
}

export query one(user: User, db: State, number: Int) -> Listing {
  viewer = access.member(db, user)
  bar = access.bar(db, viewer, number)
  listing(db, viewer, number, bar, bar.availability(is_attended(db, bar.shop_id)))
}

// This leaves out who each piece went to, which is private to them.
pub data PastCut { piece: Length, sawn_away: Stretch, at: Moment }

export query cuts(user: User, db: State, number: Int) -> List<PastCut> {
  bar = access.bar(db, access.member(db, user), number)
  bar.cuts.map(cut => PastCut { piece: cut.piece, sawn_away: cut.sawn_away, at: cut.at })
}

// Returns the bar's number, which is short enough to chalk on its end.
export mutation add(user: User, now: Now, edit db: State, edit tx: Tx, details: BarDetails) -> Int {
  shop_id = copy access.storekeeper(db, user).shop_id
  number = db.bars.size() + 1
  bar = bar_steps.listed(shop_id, details, now)
  db.bars.insert(number, bar)
  tell_of_bar(edit db, edit tx, number, none, bar)
  number
}

export mutation correct(
  user: User,
  edit db: State,
  edit tx: Tx,
  number: Int,
  change: Edit<BarDetails>,
) -> BarDetails {
  saved = access.bar_to_change(db, user, number)
  if saved.length == 0 { fail calls.invalid("This bar has been used up.") }
  details = change.over(details_of(saved))
  if not saved.cuts.is_empty() { check_keeps_promises(saved, details) }
  bar = bar_steps.corrected(saved, details)
  db.bars.put(number, bar)
  tell_of_bar(edit db, edit tx, number, saved, bar)
  details
}

// An agreed piece may still be on the bar. If the storekeeper measured that too, it could be
// granted a second time.
fn check_keeps_promises(bar: Bar, details: BarDetails) {
  if details.length > bar.length {
    fail calls.invalid(
      "Agreed cuts leave {mm(bar.length)} of this bar, so it can't be longer.",
      field: "length",
    )
  }

  if details.grade != bar.grade or details.diameter != bar.diameter {
    fail calls.invalid(
      "A cut has been agreed, so this bar's grade and diameter are fixed. If they're wrong, retire it as wrongly described."
    )
  }
}

export mutation set_held_back(
  user: User,
  edit db: State,
  edit tx: Tx,
  number: Int,
  is_held_back: Bool,
) {
  saved = access.bar_to_change(db, user, number)
  bar = Bar { ..saved, is_held_back }
  db.bars.put(number, bar)
  tell_of_bar(edit db, edit tx, number, saved, bar)
}
