// The requests that are over.
import fields
import locale
import extra/data_table { DataTable }
import ../../share/direction { isolated }
import ../../src/request_lists { Cause, ShownRequest, Status }
import ./steel_text { kg, stock_name }
import ./table_search { bar_search }

pub data PastRequest {
  id: Text,
  steel: Text,
  bar_number: Int,
  purpose: Text,
  supplier: Text,
  asker: Text,
  outcome: Text,
  warning: Text,
  cause: Text,
  reply: Text,
  ended: Moment,
  echo: Text,  // This is searched, but never drawn, as table_search.stet explains.
}

pub PastRequest is fields.Fields

table status_name(status: Status) -> Str {
  :waiting    => "Waiting"
  :agreed     => "Agreed"
  :declined   => "Declined"
  :withdrawn  => "Withdrawn"
  :collected  => "Collected"
  :called_off => "Called off"
}

table cause_text(cause: Cause) -> Str {
  :need_met       => "Another piece was agreed for this need."
  :need_cancelled => "The need was cancelled."
}

fn to_row(request: ShownRequest, echo: Str) -> PastRequest {
  PastRequest {
    id: request.id,
    steel: stock_name(request.piece),
    bar_number: request.bar_number,
    purpose: request.purpose,
    supplier: request.supplier.name,
    asker: request.asking_shop.name,
    outcome: status_name(request.status),
    warning: if request.is_warned { "The bar was wrongly described." } else { "" },
    cause: request.cause.map(it => cause_text(it)) else "",
    reply: request.reply,
    ended: request.updated_at,
    echo,
  }
}

fn weight_collected(requests: [ShownRequest]) -> Text {
  kg(requests.filter(it => it.status is :collected).sum(it => it.piece.kilograms()))
}

pub view History() {
  live closed = Server.request_lists.closed()

  if @closed is some(closed) {
    <dl class="stats">
      <div>
        <dt>"Given to other shops"</dt>
        <dd>{weight_collected(closed.filter(it => not it.is_from_us))}</dd>
      </div>
      <div>
        <dt>"Collected from them"</dt>
        <dd>{weight_collected(closed.filter(it => not it.is_to_us))}</dd>
      </div>
    </dl>
  }
  <PastRequests requests={@closed}/>
}

// `requests` is none while they're loading.
pub view PastRequests(requests: List<ShownRequest>?) {
  live search = bar_search()
  live columns = [
    data_table.column("steel", "Steel", cell_class: "wrap", also_shows: ["purpose", "echo"]),
    data_table.column("supplier", "From", cell_class: "wrap"),
    data_table.column("asker", "For", cell_class: "wrap"),
    data_table.column("outcome", "Outcome", filter: true, cell_class: "wrap", also_shows: [
      "warning",
      "cause",
      "reply",
    ]),
    data_table.column("ended", "Date"),
  ]
  live table = data_table.table(
    requests.map(all => @search.rows(all, it => it.bar_number, to_row)),
    row => row.id,
    @columns,
    @search.query,
    default_sort: "-ended",
    on.query: @search.set_query(value),
  )

  <DataTable table={@table} label="Past requests" empty="No request has ended yet.">
    view cell(row, field) {
      match field {
        "steel" => <div class="two-lines">
          // A bar that's used up isn't in its rack, so this is the way to its page.
          "{row.steel} from " <a href="/bars/{row.bar_number}">"bar {row.bar_number}"</a>
          <small>{isolated(row.purpose)}</small>
        </div>
        "outcome" => <div class="two-lines">
          <span class="outcome">{row.outcome}</span>
          if not row.warning.is_empty() { <strong class="danger">{row.warning}</strong> }
          if not row.cause.is_empty() { <small>{row.cause}</small> }
          <small>{isolated(row.reply)}</small>
        </div>
        "ended" => "{locale.moment_date(row.ended)}"
        else => "{isolated(@table.cell_text(row, field))}"
      }
    }
  </DataTable>
}
