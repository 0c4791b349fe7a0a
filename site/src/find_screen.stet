// The first screen, where a machinist describes a shaft and gets the bars that it could come from.
import calls
import icons { Icon }
import page { Window }
import router
import ../../share/cutting { Shaft }
import ../../share/grades { Grade }
import ../../share/searches { Search, search_for }
import ../../share/sizes { Allowance, Diameter, Length, figure, mm }
import ../../src/marks
import ../../src/search { GradeOnOffer }
import ./bar_forms { GradeOptions }
import ./layout { Shell, SizeField }
import ./other_grades { OtherGradesField }
import ./results { Results }
import ./save_need { SaveNeedButton }

// The search is in the address, so Back returns to it, and it can be sent to a colleague.
pub fn search_address(search: Search) -> Href {
  shaft = search.shaft
  (diameter, length) = (figure(shaft.diameter), figure(shaft.length))
  (turning, sawing) = (figure(shaft.turning_allowance), figure(shaft.cutting_allowance))
  others = search.other_grades.map(grade => "&also={grade.name}").join("")
  path: Text = "/?grade={shaft.grade.name}&diameter={diameter}&length={length}&turn={turning}&cut={sawing}{others}"
  Href.on_this_site(path) else panic("it has only figures and the grades' names")
}

fn shaft_of(
  grade: Grade?,
  diameter: Diameter?,
  length: Length?,
  turn: Allowance,
  cut: Allowance,
) -> Shaft? {
  Shaft {
    grade: try grade,
    diameter: try diameter,
    length: try length,
    turning_allowance: turn,
    cutting_allowance: cut,
  }
}

view FindScreen(
  grade: Grade? = none,
  diameter: Diameter? = none,
  length: Length? = none,
  turn: Allowance = 5,
  cut: Allowance = 10,
  also: List<Grade> = [],
) at "/" in Shell {
  live found = await Server.search.suggest(shaft_of(grade, diameter, length, turn, cut), also)
  live marks = await Server.marks.by_bar()
  live on_offer = await Server.search.grades_on_offer()
  live shown = shaft_of(grade, diameter, length, turn, cut).map(shaft => (shaft, also))
  var searches_made = 0

  fn find(shaft: Shaft, other_grades: List<Grade>) {
    search = search_for(shaft, other_grades) else fail calls.invalid(searches.too_many_grades)
    router.push(search_address(search))
    @searches_made += 1
  }

  // On a phone the results are below the form, where nobody would see them change.
  task show_results {
    restart on @shown, @searches_made

    _ = await Window.next_frame()
    if router.arrival is :pushed | :replaced and not Window.matches_media("(min-width: 64rem)") {
      Window.scroll_to("results")
    }
  }

  <title>"Find steel"</title>
  <main class="flow">
    <hgroup>
      <h1>"Find steel for a shaft"</h1>
      <p>"See which leftover bar it can be cut from with the least waste."</p>
    </hgroup>
    <div class="finder">
      <form class="card" key={router.url} data-never-store="" on.submit={find(form)}>
        <div>
          <label>
            "Grade"
            <select name="grade" value={grade?.name else ""} required><GradeOptions/></select>
          </label>
        </div>
        <OtherGradesField
          key={(grade, copy also, @searches_made)}
          named={also.filter(it => it != grade)}
        />
        <h2>"Finished size"</h2>
        <div class="pair">
          <SizeField
            label="Diameter"
            name="diameter"
            value={diameter.map(it => figure(it)) else ""}
          />
          <SizeField label="Length" name="length" value={length.map(it => figure(it)) else ""}/>
        </div>
        <h2>"Extra metal"</h2>
        <div class="pair">
          <SizeField
            label="For turning"
            hint="On the diameter"
            name="turning_allowance"
            value={figure(turn)}
          />
          <SizeField
            label="For cutting"
            hint="On the length"
            name="cutting_allowance"
            value={figure(cut)}
          />
        </div>
        <button class="primary"><Icon name={icons.search}/>"Find bars"</button>
      </form>
      if shaft_of(grade, diameter, length, turn, cut) is some(shaft)
          and search_for(shaft, also) is some(search) {
        <Results search={search} found={@found} marks={@marks}>
          <SaveNeedButton search={search}/>
        </Results>
      } else {
        <OnOffer offers={@on_offer}/>
      }
    </div>
  </main>
}

view OnOffer(offers: [GradeOnOffer]) {
  <div class="stack">
    <h2>"On the board today"</h2>
    if offers.is_empty() {
      <p class="empty">"No bars are listed yet. Storekeepers list them from their rack."</p>
    }
    <ul class="offers">
      for offer in offers {
        <li class="card">
          <span class="bar-end" aria-hidden="true"></span>
          <div>
            <strong>"{offer.grade.label}, {offer.count.with_noun("bar", "bars")}"</strong>
            <small>"Thickest Ø{mm(offer.thickest)}, longest {mm(offer.longest)}"</small>
          </div>
        </li>
      }
    </ul>
  </div>
}
