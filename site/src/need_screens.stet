// A shop's needs, and each one's page.
import fields
import locale
import extra/data_table { DataTable }
import widgets/dialog
import ../../share/direction { isolated }
import ../../share/sizes { mm }
import ../../src/marks
import ../../src/needs { ShownNeed, Status }
import ../../src/request_lists { ShownRequest }
import ./layout { Shell }
import ./request_card { RequestCard }
import ./request_history { PastRequests }
import ./results { Results }
import ./steel_text { shaft_name }

table status_name(status: Status) -> Str {
  :open        => "Open"
  :met(_)      => "Met"
  :finished(_) => "Finished"
  :cancelled   => "Cancelled"
}

pub data NeedRow {
  id: Text,
  purpose: Text,
  shaft: Text,
  status: Text,
  is_urgent: Bool,
  saved: Moment,
}

pub NeedRow is fields.Fields

fn to_row(need: ShownNeed) -> NeedRow {
  NeedRow {
    id: need.id,
    purpose: need.purpose,
    shaft: shaft_name(need.search),
    status: status_name(need.status),
    is_urgent: need.is_urgent,
    saved: need.saved_at,
  }
}

view NeedsScreen() at "/needs" in Shell {
  live listed = await Server.needs.list()
  live columns = [
    data_table.column("purpose", "For", cell_class: "wrap"),
    data_table.column("shaft", "Shaft", cell_class: "wrap"),
    data_table.column("status", "Status", filter: true),
    data_table.column("saved", "Saved"),
  ]
  live table = data_table.table(@listed.map(to_row), row => row.id, @columns)

  <title>"Needs"</title>
  <main class="flow">
    <hgroup><h1>"Needs"</h1><p>"The shafts that your shop is finding steel for."</p></hgroup>
    <DataTable
      table={@table}
      label="Our needs"
      empty="Your shop has no needs. Any search can be saved as one."
    >
      view cell(row, field) {
        match field {
          "purpose" => {
            <a class="row-link" href="/needs/{row.id}">{isolated(row.purpose)}</a>
            if row.is_urgent { " " <span class="badge danger">"Mill stopped"</span> }
          }
          "saved" => "{locale.moment_date(row.saved)}"
          else => "{@table.cell_text(row, field)}"
        }
      }
    </DataTable>
  </main>
}

view NeedScreen(id: Text) at "/needs/{id}" in Shell {
  live need = await Server.needs.one(id)
  live requests = await Server.request_lists.for_need(id)
  live found = await Server.needs.suggestions(id)
  live marks = await Server.marks.by_bar()
  live asked = @requests.filter(it => it.status is :waiting).map(it => it.bar_number)

  fn cancel() {
    if await dialog.confirm(
      "Cancel this need for good?",
      detail: "Its waiting requests are withdrawn.",
      accept: "Yes, cancel it",
      decline: "Keep it",
      is_destructive: true,
    ) {
      await Server.needs.cancel(id)
    }
  }

  <title>{@need.purpose}</title>
  <main class="flow need">
    <header>
      <hgroup><h1>{isolated(@need.purpose)}</h1><p>{shaft_name(@need.search)}</p></hgroup>
      if @need.is_urgent { <span class="badge danger">"Mill stopped"</span> }
      <span class="badge" class.success={@need.status is :met(_) | :finished(_)}>
        {status_name(@need.status)}
      </span>
      if @need.status is :open {
        <button on.click={await cancel()}>"Cancel this need"</button>
      }
    </header>
    <dl class="facts">
      <div><dt>"For turning"</dt><dd>{mm(@need.search.shaft.turning_allowance)}</dd></div>
      <div><dt>"For cutting"</dt><dd>{mm(@need.search.shaft.cutting_allowance)}</dd></div>
      <div>
        <dt>"Saved by"</dt><dd>"{isolated(@need.saver)}, {locale.moment_date(@need.saved_at)}"</dd>
      </div>
    </dl>
    <Requests requests={@requests}/>
    if @found is some(found) {
      <section>
        <Results search={@need.search} found={found} marks={@marks} need={@need} asked={@asked}/>
      </section>
    }
  </main>
}

view Requests(requests: [ShownRequest]) {
  live past = requests.filter(it => it.status is not :waiting | :agreed)

  <section class="stack">
    <h2>"Requests"</h2>
    if requests.is_empty() { <p class="muted">"Nobody has been asked."</p> }
    for request in requests if request.status is :waiting | :agreed {
      <RequestCard request={request} is_incoming={false} is_under_need={true}/>
    }
    if not @past.is_empty() { <PastRequests requests={@past}/> }
  </section>
}
