// What's saved about a request for a length of a bar.
import server/private_rows { Private }
import server/store
import ../share/cutting { Shaft }
import ../share/grades { Grade }
import ../share/sizes { Diameter, Length }
import ./bar_rows { Note }

pub type Purpose = Text
  where not it.is_blank() and it.char_count() <= 100, "Say what it's for, in up to 100 characters."

// The part of a request that never changes. It has the bar's grade and diameter as the asker saw
// them, since the listing may be corrected afterward.
pub data Ask {
  asker_id: Text,
  supplier_id: Text,
  bar_number: Int,
  grade: Grade,
  diameter: Diameter,
  length: Length,
  shaft: Shaft?,
  purpose: Purpose,
  is_urgent: Bool,
  at: Moment,
  need_id: Text? = none,  // The supplier mustn't be shown this.
}

pub type Status = waiting | agreed | declined | withdrawn | collected | called_off

pub fn Status.is_open(self) -> Bool { self is :waiting | :agreed }

// Why a request was withdrawn, if that was for its need. The supplier mustn't be shown this.
pub type Cause = need_met | need_cancelled

pub data Request {
  ask: Ask,
  status: Status = :waiting,
  reply: Note = "",
  updated_at: Moment,
  is_warned: Bool = false,  // that its bar was wrongly described
  cause: Cause? = none,
}

pub data RequestIndexes {
  // A request is in one of these two, under the id of each shop that it's between.
  open: store.Index<Text>,
  closed: store.Index<Text>,

  // By bar number, the requests whose askers are relying on what was said of that bar.
  relying: store.Index<Int>,

  // By the shop that asked, the shop that was asked, and the time.
  sent: store.Index<(Text, Text, Moment)>,

  // By need id: all of its requests, those that wait, and those again with their bar's number.
  for_need: store.Index<Text>,
  waiting_for: store.Index<Text>,
  waiting_on: store.Index<(Text, Int)>,
}

pub RequestIndexes is store.Indexes<Text, Private<Request>> {
  fn add_keys(edit self, _id: Text, stored: Private<Request>) {
    request = stored.read_for_index(@open)
    @sent.add((stored.owner, request.ask.supplier_id, request.ask.at))
    if request.status.is_open() or (request.status is :collected and not request.is_warned) {
      @relying.add(request.ask.bar_number)
    }

    if request.ask.need_id is some(need_id) {
      @for_need.add(need_id)
      if request.status is :waiting {
        @waiting_for.add(need_id)
        @waiting_on.add((need_id, request.ask.bar_number))
      }
    }

    edit index = if request.status.is_open() { @open } else { @closed }
    index.add(stored.owner)
    if request.ask.supplier_id != stored.owner { index.add(request.ask.supplier_id) }
  }
}
