// A shop's people, with buttons for whoever manages them.
import avatar { Avatar }
import calls
import widgets/dialog
import ../../share/direction { isolated }
import ../../src/crew { Colleague, Job }

table job_title(job: Job) -> Str {
  :applicant   => "Asked to join"
  :machinist   => "Machinist"
  :storekeeper => "Storekeeper"
}

// The button that's offered for each job, and the job that it gives.
table next_job(job: Job) -> (Str, Job) {
  :applicant   => ("Let in", :machinist)
  :machinist   => ("Make storekeeper", :storekeeper)
  :storekeeper => ("Make machinist", :machinist)
}

pub view CrewList(colleagues: [Colleague]) {
  <ul class="list crew" tabindex="-1">
    for colleague in colleagues key colleague.post.user_id { <CrewRow colleague={colleague}/> }
  </ul>
}

view CrewRow(colleague: Colleague) {
  live decision = calls.deciding_on(colleague.post)
  live is_waiting = colleague.post.job is :applicant

  fn remove() {
    if @is_waiting
        or await dialog.confirm(
          "Remove {isolated(colleague.name)} from the shop?",
          accept: "Remove",
          is_destructive: true,
        ) {
      await Server.crew.remove(@decision.seen)
    }
  }

  <li>
    <Avatar name={colleague.name}/>
    <div>
      <strong>{isolated(colleague.name)}</strong>
      " "
      <span class="badge" class.warning={@is_waiting}>{job_title(colleague.post.job)}</span>
      if colleague.email is some(email) { <small>{isolated(email)}</small> }
    </div>
    if colleague.may_change {
      <span class="row">
        (verb, job) = next_job(colleague.post.job)
        <button
          class="small"
          aria-label="{verb}: {colleague.name}"
          on.click={await Server.crew.set_job(@decision.seen, job)}
        >
          {verb}
        </button>
        removal = if @is_waiting { "Turn away" } else { "Remove" }
        <button
          class="small ghost"
          aria-label="{removal}: {colleague.name}"
          on.click={await remove()}
        >
          {removal}
        </button>
      </span>
    }
  </li>
}
