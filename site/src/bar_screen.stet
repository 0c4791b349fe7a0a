// One bar.
import locale
import ../../share/sizes { mm }
import ../../src/bars { Listing, PastCut }
import ./ask_button { AskButton }
import ./bar_forms { BarEditor }
import ./bar_table { availability_name }
import ./drawings { BarDrawing }
import ./layout { Shell }
import ./steel_text { kg, stock_name }

view BarScreen(number: Int) at "/bars/{number}" in Shell {
  live listing = await Server.bars.one(number)
  live cuts = await Server.bars.cuts(number)

  <title>"Bar {number}"</title>
  <main class="flow">
    <header>
      <hgroup>
        <h1>{stock_name(@listing.stock)}</h1>
        <p>"Bar {number} at {@listing.shop.name}, {@listing.shop.town}"</p>
      </hgroup>
      <span class="badge" class.success={@listing.availability is :on_board}>
        {availability_name(@listing.availability)}
      </span>
      <KeeperButtons listing={@listing}/>
      if @listing.availability is :on_board { <AskButton listing={@listing}/> }
    </header>
    <div class="card stack">
      <BarDrawing stock={@listing.stock} cuts={@cuts}/>
      <Facts listing={@listing}/>
    </div>
    <AgreedCuts cuts={@cuts}/>
  </main>
}

view KeeperButtons(listing: Listing) {
  live is_on_board = listing.availability is :on_board
  var is_editing = false

  details = listing.editable else return

  <button on.click={@is_editing = true}>"Correct"</button>
  <button on.click={await Server.bars.set_held_back(listing.number, @is_on_board)}>
    if @is_on_board { "Take off the board" } else { "Put back on the board" }
  </button>
  if @is_editing {
    <BarEditor number={listing.number} details={details} on.close={@is_editing = false}/>
  }
}

view Facts(listing: Listing) {
  <dl class="facts">
    <div><dt>"Weight"</dt><dd>{kg(listing.stock.kilograms())}</dd></div>
    <div><dt>"Saw width"</dt><dd>{mm(listing.shop.saw_width)}</dd></div>
    <div><dt>"Store phone"</dt><dd>{listing.shop.phone}</dd></div>
    <div><dt>"Listed"</dt><dd>{locale.moment_date(listing.listed_at)}</dd></div>
    if not listing.place.is_blank() { <div><dt>"Kept at"</dt><dd>{listing.place}</dd></div> }
    if not listing.note.is_blank() {
      <div class="whole-row"><dt>"Note"</dt><dd>{listing.note}</dd></div>
    }
  </dl>
}

view AgreedCuts(cuts: [PastCut]) {
  <section>
    <h2>"Agreed cuts"</h2>
    if cuts.is_empty() {
      <p class="muted">"Nothing has been granted from this bar."</p>
    }
    <ul class="list cuts">
      for i, cut in cuts key i {
        <li>
          <div>
            if cut.sawn_away > 0 {
              "{mm(cut.piece)}, and {mm(cut.sawn_away)} for the saw"
            } else {
              "The last {mm(cut.piece)}, with no cut"
            }
          </div>
          <span class="muted">{locale.moment_date(cut.at)}</span>
        </li>
      }
    </ul>
  </section>
}
