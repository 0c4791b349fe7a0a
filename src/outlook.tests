// Plays generated steps against the server, and against a bar that's modeled a millimeter at a
// time.
import server/scenarios { kill, start }
import ../share/sizes { Millimeters }
import ./main { play }
import ./mills { Mills, ask_for, length_of, list_bar, two_mills }
import ./requests

type Pick = Int where 0 <= it <= 4
type Wish = Int where 1 <= it <= 20
type Step = agree(Pick) | decline(Pick) | withdraw(Pick) | restart

// Takes a piece and North Mill's 3 mm blade from the free end, which the blade may run off.
fn take_from(edit is_free: List<Bool>, wanted: Int) -> Bool {
  start_at = is_free.find(true) else return false
  if is_free.count(it => it) < wanted { return false }
  for at in start_at..min(start_at + wanted + 3, is_free.size) { is_free[at] = false }
  true
}

test "no order of answers grants a millimeter twice" (wishes: [Wish; 5], steps: [Step; 6])
    with scenarios {
  play(() => {
    Mills { kay, mia, .. } = two_mills()
    number = list_bar(kay, 80, 30)
    ids = wishes.map(wish => ask_for(mia, number, Millimeters(wish)))
    var is_free = List.filled(30, true), is_waiting = List.filled(5, true)

    // Every request is agreed to at the end, so that most runs reach the end of the bar.
    for step in steps + List.filled_by(5, i => Step.agree(i)) {
      match step {
        :agree(i) => {
          is_granted = is_waiting[i] and take_from(edit is_free, wishes[i])
          expect kay.post_call(Server.requests.agree(ids[i], "")).status()
            == if is_granted { 200 } else { 400 }
          if is_granted { is_waiting[i] = false }
        }
        :decline(i) | :withdraw(i) => {
          reply = if step is :decline(_) {
            kay.post_call(Server.requests.decline(ids[i], ""))
          } else {
            mia.post_call(Server.requests.withdraw(ids[i]))
          }

          expect reply.status() == if is_waiting[i] { 200 } else { 400 }
          is_waiting[i] = false
        }
        :restart => {
          kill()
          start([])
        }
      }

      expect length_of(mia, number) == Millimeters(is_free.count(it => it))
    }
  })
}
