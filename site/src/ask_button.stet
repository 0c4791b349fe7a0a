// The button that asks for a length of a bar, and the form that it opens.
import calls
import editing { Draft }
import router
import widgets/dialog
import ../../share/cutting { Shaft, Split }
import ../../share/direction { isolated }
import ../../share/sizes { Length, figure, mm }
import ../../src/bars { Listing }
import ../../src/needs { ShownNeed }
import ../../src/requests { Choice, Wanted }
import ./drawings { SplitDrawing }
import ./layout { Field, SizeField }
import ./steel_text { stock_name }

pub view AskButton(
  listing: Listing,
  shaft: Shaft? = none,
  need: ShownNeed? = none,
  is_primary: Bool = true,
) {
  live stock = listing.stock
  live decision = calls.deciding_on(Choice {
    number: listing.number,
    grade: @stock.grade,
    diameter: @stock.diameter,
  })

  var is_open = false

  fn ask(wanted: Wanted) {
    if need is some(own) {
      // They stay on the need's page, where they may ask another shop too.
      _ = await Server.needs.ask(own.id, @decision.seen, wanted.length)
      @is_open = false
    } else {
      _ = await Server.requests.ask(@decision.seen, shaft, wanted)
      router.push("/requests?show=outgoing")
    }
  }

  <button
    class.primary={is_primary}
    aria-label="Ask for a length of bar {listing.number}"
    on.click={@is_open = true}
  >
    "Ask for a length"
  </button>
  if @is_open {
    <dialog.Dialog aria-label="Your request" on.close={@is_open = false}>
      <AskForm
        listing={listing}
        shaft={shaft}
        need={need}
        on.cancel={@is_open = false}
        on.ask={await ask(value)}
      />
    </dialog.Dialog>
  }
}

fn preview(listing: Listing, length: Length?) -> Split? {
  cutting.split(listing.stock.length, try length, listing.shop.saw_width)
}

view AskForm(listing: Listing, shaft: Shaft?, need: ShownNeed?, on.ask: Wanted, on.cancel) {
  var draft = Draft<Wanted>.blank().preset((edit new) => {
    if shaft is some(finished) {
      editing.enter(edit new.length, figure(finished.rough_length()))
    }

    if need is some(own) { editing.enter(edit new.purpose, own.purpose) }
  })

  <form edits={edit @draft} key={listing.number} on.submit={await on.ask(form)}>
    <hgroup>
      <h2>"Ask {isolated(listing.shop.name)}"</h2>
      <p>"Bar {listing.number} is {stock_name(listing.stock)}."</p>
    </hgroup>
    <SizeField
      label="Length you need"
      hint="Leave out their saw's {mm(listing.shop.saw_width)}, which is added for you."
      value={edit @draft.length}
    />
    if preview(listing, @draft.length.value()) is some(split) {
      <SplitDrawing stock={listing.stock} split={split}/>
    }
    if need is some(own) {
      <p>"It's for: {isolated(own.purpose)}"</p>
    } else {
      <Field
        label="What it's for"
        placeholder="Juice pump shaft"
        value={edit @draft.purpose}
        required
      />
      <label>
        <input type="checkbox" checked={edit @draft.is_urgent}/>
        "The mill is stopped until this is made"
      </label>
    }
    <footer>
      <button type="button" on.click={on.cancel()}>"Cancel"</button>
      <button class="primary">"Send the request"</button>
    </footer>
  </form>
}
