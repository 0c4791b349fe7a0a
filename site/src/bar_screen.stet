// One bar.
import calls
import locale
import widgets/dialog
import ../../share/direction { isolated }
import ../../share/sizes { mm }
import ../../src/bars { Listing, PastCut }
import ../../src/marks
import ../../src/retiring { Retirement }
import ../../src/shops
import ./ask_button { AskButton }
import ./bar_forms { BarEditor }
import ./bar_table { availability_name }
import ./drawings { BarDrawing }
import ./layout { Shell }
import ./steel_text { kg, stock_name }
import ./waiting_mark { WaitingMark }

view BarScreen(number: Int) at "/bars/{number}" in Shell {
  live listing = await Server.bars.one(number)
  live cuts = await Server.bars.cuts(number)
  live marks = await Server.marks.by_bar()
  live retirement = await Server.retiring.preview(number)
  live shop = await Server.shops.mine()

  <title>"Bar {number}"</title>
  <main class="flow">
    <header>
      <hgroup>
        <h1>{stock_name(@listing.stock)}</h1>
        <p>"Bar {number} at {isolated(@listing.shop.name)}, {isolated(@listing.shop.town)}"</p>
        <WaitingMark mark={@marks.get(number)}/>
      </hgroup>
      <span class="badge" class.success={@listing.availability is :on_board}>
        {availability_name(@listing.availability)}
      </span>
      <KeeperButtons listing={@listing}/>
      if @retirement is some(retirement) { <RetireButton retirement={retirement}/> }
      if @listing.availability is :on_board { <AskButton listing={@listing}/> }
    </header>
    if @listing.availability is :retired {
      <RetiredNotice is_keeper={@listing.is_ours and @shop.may_edit}/>
    }
    <div class="card stack">
      <BarDrawing stock={@listing.stock} cuts={@cuts}/>
      <Facts listing={@listing}/>
    </div>
    <AgreedCuts cuts={@cuts}/>
  </main>
}

view KeeperButtons(listing: Listing) {
  live is_on_board = listing.availability is :on_board
  var is_editing = false

  details = listing.editable else return

  <button on.click={@is_editing = true}>"Correct"</button>
  <button on.click={await Server.bars.set_held_back(listing.number, @is_on_board)}>
    if @is_on_board { "Take off the board" } else { "Put back on the board" }
  </button>
  if @is_editing {
    <BarEditor number={listing.number} details={details} on.close={@is_editing = false}/>
  }
}

view RetireButton(retirement: Retirement) {
  live decision = calls.deciding_on(retirement)

  fn retire() {
    touched = retirement.touched.with_noun("request", "requests")
    if await dialog.confirm(
      "Retire bar {retirement.number} for good?",
      detail: "This touches {touched}. Agreed pieces are called off, waiting requests are declined, and anyone who has collected a piece is warned.",
      accept: "Retire it",
      is_destructive: true,
    ) {
      await Server.retiring.retire(@decision.seen)
    }
  }

  <button on.click={await retire()}>"Retire as wrongly described"</button>
}

view RetiredNotice(is_keeper: Bool) {
  <p class="alert warning" role="status">
    <span>
      "This bar was wrongly described, and has been retired."
      if is_keeper {
        " Measure what's there and list it anew from " <a href="/rack">"your rack"</a>
        ", unless that's been done."
      }
    </span>
  </p>
}

view Facts(listing: Listing) {
  <dl class="facts">
    <div><dt>"Weight"</dt><dd>{kg(listing.stock.kilograms())}</dd></div>
    <div><dt>"Saw width"</dt><dd>{mm(listing.shop.saw_width)}</dd></div>
    <div><dt>"Store phone"</dt><dd>{isolated(listing.shop.phone)}</dd></div>
    <div><dt>"Listed"</dt><dd>{locale.moment_date(listing.listed_at)}</dd></div>
    if not listing.place.is_blank() {
      <div><dt>"Kept at"</dt><dd>{isolated(listing.place)}</dd></div>
    }
    if not listing.note.is_blank() {
      <div class="whole-row"><dt>"Note"</dt><dd>{isolated(listing.note)}</dd></div>
    }
  </dl>
}

view AgreedCuts(cuts: [PastCut]) {
  <section>
    <h2>"Agreed cuts"</h2>
    if cuts.is_empty() {
      <p class="muted">"Nothing has been granted from this bar."</p>
    }
    <ul class="list cuts">
      for i, cut in cuts key i {
        <li>
          <div>
            if cut.sawn_away > 0 {
              "{mm(cut.piece)}, and {mm(cut.sawn_away)} for the saw"
            } else {
              "The last {mm(cut.piece)}, with no cut"
            }
          </div>
          <span class="muted">{locale.moment_date(cut.at)}</span>
        </li>
      }
    </ul>
  </section>
}
