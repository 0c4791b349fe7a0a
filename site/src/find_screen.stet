// The first screen, where a machinist describes a shaft and gets the bars that it could come from.
import icons { Icon }
import locale
import router
import ../../share/cutting { Shaft, bulk, kilograms }
import ../../share/grades { Grade }
import ../../share/sizes { Allowance, Diameter, Length, figure, mm }
import ../../src/search { Found, GradeOnOffer, Suggestion }
import ./ask_button { AskButton }
import ./bar_forms { GradeOptions }
import ./drawings { SplitDrawing }
import ./layout { Shell, SizeField }
import ./steel_text { kg, stock_name }

// The search is in the address, so Back returns to it, and it can be sent to a colleague.
pub fn search_address(shaft: Shaft) -> Href {
  (diameter, length) = (figure(shaft.diameter), figure(shaft.length))
  (turning, sawing) = (figure(shaft.turning_allowance), figure(shaft.cutting_allowance))
  "/?grade={shaft.grade.name}&diameter={diameter}&length={length}&turn={turning}&cut={sawing}"
}

fn shaft_of(
  grade: Grade?,
  diameter: Diameter?,
  length: Length?,
  turn: Allowance,
  cut: Allowance,
) -> Shaft? {
  Shaft {
    grade: try grade,
    diameter: try diameter,
    length: try length,
    turning_allowance: turn,
    cutting_allowance: cut,
  }
}

view FindScreen(
  grade: Grade? = none,
  diameter: Diameter? = none,
  length: Length? = none,
  turn: Allowance = 5,
  cut: Allowance = 10,
) at "/" in Shell {
  live found = await Server.search.suggest(shaft_of(grade, diameter, length, turn, cut))
  live on_offer = await Server.search.grades_on_offer()

  fn find(shaft: Shaft) { router.push(search_address(shaft)) }

  <title>"Find steel"</title>
  <main class="flow">
    <hgroup>
      <h1>"Find steel for a shaft"</h1>
      <p>"See which leftover bar it can be cut from with the least waste."</p>
    </hgroup>
    <div class="finder">
      <form class="card" key={router.url} data-never-store="" on.submit={find(form)}>
        <div>
          <label>
            "Grade"
            <select name="grade" value={grade?.name else ""} required><GradeOptions/></select>
          </label>
        </div>
        <h2>"Finished size"</h2>
        <div class="pair">
          <SizeField
            label="Diameter"
            name="diameter"
            value={diameter.map(it => figure(it)) else ""}
          />
          <SizeField label="Length" name="length" value={length.map(it => figure(it)) else ""}/>
        </div>
        <h2>"Extra metal"</h2>
        <div class="pair">
          <SizeField
            label="For turning"
            hint="On the diameter"
            name="turning_allowance"
            value={figure(turn)}
          />
          <SizeField
            label="For cutting"
            hint="On the length"
            name="cutting_allowance"
            value={figure(cut)}
          />
        </div>
        <button class="primary"><Icon name={icons.search}/>"Find bars"</button>
      </form>
      if shaft_of(grade, diameter, length, turn, cut) is some(shaft) {
        <Results shaft={shaft} found={@found}/>
      } else {
        <OnOffer offers={@on_offer}/>
      }
    </div>
  </main>
}

view OnOffer(offers: [GradeOnOffer]) {
  <div class="stack">
    <h2>"On the board today"</h2>
    if offers.is_empty() {
      <p class="empty">"No bars are listed yet. Storekeepers list them from their rack."</p>
    }
    <ul class="offers">
      for offer in offers {
        <li class="card">
          <span class="bar-end" aria-hidden="true"></span>
          <div>
            <strong>"{offer.grade.label}, {offer.count.with_noun("bar", "bars")}"</strong>
            <small>"Thickest Ø{mm(offer.thickest)}, longest {mm(offer.longest)}"</small>
          </div>
        </li>
      }
    </ul>
  </div>
}

view Results(shaft: Shaft, found: Found) {
  live count = found.suggestions.size + found.more

  <div class="stack">
    <hgroup role="status">
      <h2>
        if @count == 0 { "No bar will do" } else { "{@count.with_noun("bar", "bars")} will do" }
      </h2>
      <p>
        "You need {shaft.grade.label}, at least Ø{figure(shaft.rough_diameter())} × {mm(shaft.rough_length())}."
      </p>
    </hgroup>
    if @count == 0 {
      <p class="empty">"Try less extra metal, or another grade that's approved for this shaft."</p>
    }
    for i, suggestion in found.suggestions key suggestion.listing.number {
      <SuggestionCard shaft={shaft} suggestion={suggestion} is_best={i == 0}/>
    }
    if found.more > 0 {
      <p class="muted">"Not shown: {found.more} more, none with less waste."</p>
    }
    if found.too_thin + found.too_short > 0 {
      <p class="muted">
        "Other {shaft.grade.label} bars: {found.too_thin} too thin, {found.too_short} too short."
      </p>
    }
  </div>
}

view SuggestionCard(shaft: Shaft, suggestion: Suggestion, is_best: Bool) {
  live listing = suggestion.listing
  live shaved = suggestion.shaved_kilograms
  live share = @shaved / (@shaved + kilograms(bulk(shaft.diameter, shaft.length)))

  <article class="card stack suggestion" class.best={is_best}>
    <div class="heading">
      <div>
        <h3>
          <a href="/bars/{@listing.number}">{stock_name(@listing.stock)}</a>
          if is_best { <span class="badge success">"Least waste"</span> }
          if @listing.is_ours { <span class="badge">"Your own rack"</span> }
        </h3>
        <small>"Bar {@listing.number} at {@listing.shop.name}, {@listing.shop.town}"</small>
      </div>
      <div class="waste">
        <strong>{kg(@shaved)}</strong>
        <small>"shaved away ({locale.percent(@share)})"</small>
      </div>
    </div>
    <div class="offer">
      <div><SplitDrawing stock={@listing.stock} split={suggestion.split} shaft={shaft}/></div>
      <AskButton listing={@listing} shaft={shaft} is_primary={is_best}/>
    </div>
  </article>
}
