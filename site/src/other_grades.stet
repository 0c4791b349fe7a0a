// The field where a machinist names the other grades that are approved for a shaft.
import text_search
import widgets/combobox { MultiSelect, Option }
import ../../share/grades { Grade }

fn to_option(grade: Grade) -> Option { Option { value: grade.name, label: grade.label } }

pub view OtherGradesField(named: List<Grade>) {
  var chosen = Set.of(named).into_list().map(to_option)
  var typed = ""
  live matches = Grade.all.filter(it => text_search.contains("{it.label} {it.kind}", @typed))

  <div class="other-grades">
    <label for="other-grades">"Other grades"</label>
    <MultiSelect
      id="other-grades"
      name="other_grades"
      aria-describedby="other-grades-hint"
      chosen={@chosen}
      options={@matches.map(to_option)}
      on.search={@typed = value}
      on.change={@chosen = value}
    />
    <small id="other-grades-hint" class="muted">
      "Up to three that are approved for this shaft"
    </small>
  </div>
}
