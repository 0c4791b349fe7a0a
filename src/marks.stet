// The mark on a bar that has requests waiting. It's worked out afresh from the requests, and sent
// apart from the bars, so it can't go stale or sway a search.
import server/backend { User }
import ../share/sizes { Length, Millimeters, SawWidth, Stretch }
import ./access
import ./state { State }

// `total` leaves out the saw. `is_short` says that the bar isn't enough for them all.
pub data Mark { count: Int, total: Millimeters, is_short: Bool }

// A request is private to two shops, and a mark would give it away. So a bar's own shop is told of
// all of its requests, and any other shop only of its own.
export query by_bar(user: User, db: State) -> Map<Int, Mark> {
  viewer = access.member(db, user)
  var asked = Map<Int, List<Length>>()
  for dealing in access.open_requests(db, viewer) {
    ask = dealing.request.ask
    if dealing.request.status is :waiting {
      asked.get_or_insert(ask.bar_number, []).push(ask.length)
    }
  }

  var marks = Map<Int, Mark>()
  for number, lengths in asked {
    bar = access.bar(db, viewer, number)
    marks[number] = mark_for(lengths, bar.length, access.shop(db, viewer, bar.shop_id).saw_width)
  }

  marks
}

// The last piece needs no cut, since it can be all that's left.
fn mark_for(asked: [Length], left: Stretch, saw_width: SawWidth) -> Mark {
  total = Millimeters.units(asked.sum(length => length.units))
  Mark { count: asked.size, total, is_short: left < total + saw_width * (asked.size - 1) }
}
