// The storekeeper's forms, which list a bar and correct one.
import editing { Draft }
import widgets/dialog
import widgets/toasts
import ../../share/grades { Grade }
import ../../src/bars { BarDetails }
import ./layout { Field, SizeField }

pub view NewBarForm() {
  var draft = Draft<BarDetails>.blank()

  <form
    class="card new-bar"
    edits={edit @draft}
    key={1}
    on.submit={
      number = await Server.bars.add(form)
      form.reset()
      toasts.show("Listed as bar {number}. Chalk that on its end.", kind: :success, duration: 10s)
    }
  >
    <h2>"List a leftover bar"</h2>
    <BarFields bar={edit @draft}/>
    <div><button class="primary">"List it"</button></div>
  </form>
}

pub view BarEditor(number: Int, details: BarDetails, on.close) {
  var draft = Draft.of(details)

  <dialog.Dialog aria-label="Correct bar {number}" on.close={on.close()}>
    <form
      edits={edit @draft}
      key={number}
      on.submit={
        await Server.bars.correct(number, form)
        on.close()
      }
    >
      <hgroup>
        <h2>"Correct bar {number}"</h2>
        <p>"Give the length that's still free, leaving out any piece that you've promised."</p>
      </hgroup>
      <BarFields bar={edit @draft}/>
      <footer>
        <button type="button" on.click={on.close()}>"Cancel"</button>
        <button class="primary">"Save"</button>
      </footer>
    </form>
  </dialog.Dialog>
}

view BarFields(edit bar: Draft<BarDetails>) {
  <div class="fields">
    <div>
      <label>"Grade" <select value={edit @bar.grade} required><GradeOptions/></select></label>
    </div>
    <SizeField label="Diameter" value={edit @bar.diameter}/>
    <SizeField label="Length" value={edit @bar.length}/>
  </div>
  <div class="fields long">
    <Field label="Kept at" placeholder="Optional: rack or shelf" value={edit @bar.place}/>
    <Field label="Note" placeholder="Optional: heat number, condition" value={edit @bar.note}/>
  </div>
}

pub view GradeOptions() {
  <option value="">"Choose…"</option>
  for grade in Grade.all {
    <option value={grade.name}>"{grade.label} ({grade.kind})"</option>
  }
}
