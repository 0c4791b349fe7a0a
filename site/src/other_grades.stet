// The field where a machinist names the other grades that are approved for a shaft.
import text_search
import unicode
import widgets/combobox { MultiSelect, Option }
import ../../share/grades { Grade }

fn to_option(grade: Grade) -> Option { Option { value: grade.name, label: grade.label } }

pub view OtherGradesField(named: List<Grade>) {
  var chosen = Set.of(named).into_list().map(to_option)
  var typed = ""
  live matches = Grade.all.filter(it => text_search.contains("{it.label} {it.kind}", @typed))

  // Text that's left in the field is sent with the picked grades, or else stops the form.
  live left = unicode.trim(@typed)
  live left_grade = Grade.all.first_where(it => text_search.equals_no_case(it.label, @left))

  <fieldset class="other-grades" name="other_grades">
    <label for="other-grades">"Other grades"</label>
    <MultiSelect
      id="other-grades"
      name="other_grades"
      aria-describedby="other-grades-hint"
      chosen={@chosen}
      options={@matches.map(to_option)}
      on.search={@typed = value}
      on.change={@chosen = value}
    />
    if not @left.is_empty() {
      <input
        type="hidden"
        name="other_grades"
        value={@left_grade?.name else ""}
        form-problem={if @left_grade is none { "Pick a grade from the list." }}
      />
    }
    <small id="other-grades-hint" class="muted">
      "Up to three that are approved for this shaft"
    </small>
  </fieldset>
}
