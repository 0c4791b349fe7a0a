// The bars that a shaft could come from, as a search or a need shows them.
import locale
import ../../share/cutting { bulk, kilograms }
import ../../share/direction { isolated }
import ../../share/searches { Search }
import ../../share/sizes { figure, mm }
import ../../src/marks { Mark }
import ../../src/needs { ShownNeed }
import ../../src/search { Found, Suggestion }
import ./ask_button { AskButton }
import ./drawings { SplitDrawing }
import ./steel_text { any_of, kg, stock_name }
import ./waiting_mark { WaitingMark }

// `asked` has the numbers of the bars that the need is waiting for. `children` goes by the heading.
pub view Results(
  search: Search,
  found: Found,
  marks: Map<Int, Mark>,
  need: ShownNeed? = none,
  asked: [Int] = [],
  children: view(),
) {
  live count = found.suggestions.size + found.more
  live grades = any_of(search.grades())

  <div class="stack" id="results">
    <div class="row results-heading">
      <hgroup role="status">
        <h2>
          if @count == 0 { "No bar will do" } else { "{@count.with_noun("bar", "bars")} will do" }
        </h2>
        <p>
          "You need {@grades}, at least Ø{figure(search.shaft.rough_diameter())} × {mm(search.shaft.rough_length())}."
        </p>
      </hgroup>
      children()
    </div>
    if @count == 0 {
      <p class="empty">
        if need is none {
          "Try less extra metal, or another grade that's approved for this shaft. Or save it as a need, and be mailed when a bar fits."
        } else {
          "Your shop will be mailed when a bar fits."
        }
      </p>
    }
    for i, suggestion in found.suggestions key suggestion.listing.number {
      <SuggestionCard
        search={search}
        suggestion={suggestion}
        mark={marks.get(suggestion.listing.number)}
        is_best={i == 0}
        need={need}
        is_asked={asked.has(suggestion.listing.number)}
      />
    }
    if found.more > 0 {
      <p class="muted">"Not shown: {found.more} more, none with less waste."</p>
    }
    if found.too_thin + found.too_short > 0 {
      <p class="muted">
        "Other {@grades} bars: {found.too_thin} too thin, {found.too_short} too short."
      </p>
    }
  </div>
}

view SuggestionCard(
  search: Search,
  suggestion: Suggestion,
  mark: Mark?,
  is_best: Bool,
  need: ShownNeed?,
  is_asked: Bool,
) {
  live listing = suggestion.listing
  live shaft = search.shaft_from(@listing.stock.grade)
  live shaved = suggestion.shaved_kilograms
  live share = @shaved / (@shaved + kilograms(bulk(@shaft.diameter, @shaft.length)))

  <article class="card stack suggestion" class.best={is_best}>
    <div class="heading">
      <div>
        <h3>
          <a href="/bars/{@listing.number}">{stock_name(@listing.stock)}</a>
          if is_best { <span class="badge success">"Least waste"</span> }
          if @listing.stock.grade != search.shaft.grade {
            <span class="badge warning">"Another grade"</span>
          }
          if @listing.is_ours { <span class="badge">"Your own rack"</span> }
        </h3>
        <small>
          "Bar {@listing.number} at {isolated(@listing.shop.name)}, {isolated(@listing.shop.town)}"
        </small>
        <WaitingMark mark={mark}/>
      </div>
      <div class="waste">
        <strong>{kg(@shaved)}</strong>
        <small>"shaved away ({locale.percent(@share)})"</small>
      </div>
    </div>
    <div class="offer">
      <div><SplitDrawing stock={@listing.stock} split={suggestion.split} shaft={@shaft}/></div>
      if is_asked {
        <span class="status warning">"Asked"</span>
      } else {
        <AskButton listing={@listing} shaft={@shaft} need={need} is_primary={is_best}/>
      }
    </div>
  </article>
}
