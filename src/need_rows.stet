// What's saved about a shaft that a shop needs steel for.
import server/private_rows { Private }
import server/store
import ../share/searches { Search }
import ./request_rows { Purpose }

// The part of a need that never changes.
pub data Brief { saver_id: Text, search: Search, purpose: Purpose, is_urgent: Bool, at: Moment }

// A need that has a piece names that request, so it has no room for a second.
pub type Status = open | met(request_id: Text) | finished(request_id: Text) | cancelled

pub fn Status.is_live(self) -> Bool { self is :open | :met(_) }

pub fn Status.request_id(self) -> Text? {
  if self is :met(id) | :finished(id) { id } else { none }
}

pub data Need { brief: Brief, status: Status = :open }

// Both are by shop id.
pub data NeedIndexes { shop: store.Index<Text>, live: store.Index<Text> }

pub NeedIndexes is store.Indexes<Text, Private<Need>> {
  fn add_keys(edit self, _id: Text, stored: Private<Need>) {
    need = stored.read_for_index(@live)
    @shop.add(stored.owner)
    if need.status.is_live() { @live.add(stored.owner) }
  }
}
