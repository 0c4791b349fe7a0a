// The mark on a bar that has requests waiting.
import ../../share/sizes { mm }
import ../../src/marks { Mark }

pub view WaitingMark(mark: Mark?) {
  Mark { count, total, is_short } = mark else return

  <span class="waiting-mark">
    <span class="badge warning">"{count} waiting, {mm(total)}"</span>
    if is_short { " " <span class="badge danger">"not enough for all"</span> }
  </span>
}
