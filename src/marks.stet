// The mark on a bar that has requests waiting. It's worked out afresh from the requests, and sent
// apart from the bars, so it can't go stale or sway a search.
import server/backend { User }
import ../share/sizes { Length, Millimeters, SawWidth, Stretch }
import ./access { Dealing }
import ./mark_spec { can_cut_all, is_mark_of, is_right, lengths_in, sums_up, what_cutting_takes }
import ./state { State }

// `total` leaves out the saw. `is_short` says that the bar isn't enough for them all.
pub data Mark { count: Int, total: Millimeters, is_short: Bool }

// A request is private to two shops, and a mark would give it away. So a bar's own shop is told of
// all of its requests, and any other shop only of its own.
export query by_bar(user: User, db: State) -> Map<Int, Mark> {
  claim if succeeds {
    access.shop_of(db, user.id) is some(shop_id)
      and every number: Int { is_right(db, shop_id, number, result.get(number)) }
  }

  viewer = access.member(db, user)
  asked = lengths_by_bar(access.open_requests(db, viewer))
  marks = asked.map((number, lengths) => (number, mark_on_bar(db, viewer, number, lengths)))
  prove every (number, mark) in marks {
    asked.get(number) is some(lengths) and is_mark_of(db, number, mark, lengths)
  }

  Map.of_pairs(marks)
}

fn mark_on_bar(db: State, viewer: access.Member, number: Int, asked: [Length]) -> Mark {
  claim if succeeds { is_mark_of(db, number, result, asked) }

  bar = access.bar(db, viewer, number)
  mark_for(asked, bar.length, access.shop(db, viewer, bar.shop_id).saw_width)
}

fn lengths_by_bar(dealings: [Dealing]) -> Map<Int, List<Length>> {
  claim every number: Int {
    if result.get(number) is some(lengths) {
      not lengths.is_empty() and identical(lengths, lengths_in(dealings, number))
    } else {
      lengths_in(dealings, number).is_empty()
    }
  }

  var asked = Map<Int, List<Length>>()
  for done, dealing in dealings {
    invariant every number: Int {
      if asked.get(number) is some(lengths) {
        not lengths.is_empty() and identical(lengths, lengths_in(dealings[..done], number))
      } else {
        lengths_in(dealings[..done], number).is_empty()
      }
    }

    ask = dealing.request.ask
    if dealing.request.status is :waiting {
      asked.get_or_insert(ask.bar_number, []).push(ask.length)
    }
  }

  asked
}

// The last piece needs no cut, since it can be all that's left.
fn mark_for(asked: [Length], left: Stretch, saw_width: SawWidth) -> Mark {
  claim sums_up(result, asked, left, saw_width)

  // Nobody is warned off a bar that would do for all, or left unwarned of one that wouldn't.
  claim result.is_short != can_cut_all(asked, left, saw_width)

  proof what_cutting_takes(asked, left, saw_width)
  total = Millimeters.units(asked.sum(length => length.units))
  Mark { count: asked.size, total, is_short: left < total + saw_width * (asked.size - 1) }
}
