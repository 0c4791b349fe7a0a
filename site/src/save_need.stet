// The button that saves a search as the shop's need, and the form that it opens.
import router
import widgets/dialog
import ../../share/searches { Search }
import ../../src/needs { Reason }
import ./layout { Field }
import ./steel_text { shaft_name }

pub view SaveNeedButton(search: Search) {
  var is_open = false

  fn save(reason: Reason) {
    id = await Server.needs.save(search.shaft, search.other_grades, reason)
    router.push("/needs/{id}")
  }

  <button on.click={@is_open = true}>"Save as a need"</button>
  if @is_open {
    <dialog.Dialog aria-label="Your need" on.close={@is_open = false}>
      <form on.submit={await save(form)}>
        <hgroup>
          <h2>"Keep this shaft as a need"</h2>
          <p>
            "{shaft_name(search)}. You can then ask several shops, and only one bar will be cut. None of this can be changed afterward."
          </p>
        </hgroup>
        <Field label="What it's for" placeholder="Juice pump shaft" name="purpose" required/>
        <label>
          <input type="checkbox" name="is_urgent"/> "The mill is stopped until this is made"
        </label>
        <footer>
          <button type="button" on.click={@is_open = false}>"Cancel"</button>
          <button class="primary">"Save the need"</button>
        </footer>
      </form>
    </dialog.Dialog>
  }
}
