// The people and the steps that most scenes start with. In any test file, a helper with a name like
// `asking` or `saving` only builds a call, while one with a name like `ask_for` sends it.
import calls { Edit, ExportCall, Seen }
import tasks
import server/scenarios { Call, DiskFault, Reply, TestClient, set_disk_fault, wait }
import ../share/grades { Grade }
import ../share/sizes { Diameter, Length, Stretch }
import ./account { joined, signed_in }
import ./bars { BarDetails }
import ./crew { hired }
import ./people { id_of }
import ./shops { set_up_shop }
import ./request_rows { Status }
import ./requests

// Kay is the storekeeper at North Mill, whose saw is 3 mm wide. Sam is the storekeeper at South
// Mill, whose saw is 5 mm wide, and Mia is a machinist there.
pub data Mills { kay: TestClient, sam: TestClient, mia: TestClient }

pub fn two_mills() -> Mills {
  (kay, sam) = (joined("kay"), joined("sam"))
  _ = set_up_shop(kay, "North Mill", saw_width: 3)
  _ = set_up_shop(sam, "South Mill", saw_width: 5)
  Mills { kay, mia: hired(sam, "mia"), sam }
}

// Kay, Sam and Eve keep the stores of North, South and East Mill. Every saw is 3 mm wide.
pub fn three_keepers() -> (TestClient, TestClient, TestClient) {
  (kay, sam, eve) = (joined("kay"), joined("sam"), joined("eve"))
  _ = [
    set_up_shop(kay, "North Mill"),
    set_up_shop(sam, "South Mill"),
    set_up_shop(eve, "East Mill"),
  ]
  (kay, sam, eve)
}

// Those three, and Mia, who is a machinist at South Mill.
pub data Neighbors { kay: TestClient, eve: TestClient, sam: TestClient, mia: TestClient }

// They start with five bars on the board. Bars 1 and 4 fit the pump shaft, and so does bar 2 if
// AISI 1045 will do.
pub fn neighbors() -> Neighbors {
  (kay, sam, eve) = three_keepers()
  _ = [
    list_bar(kay, 90, 1000),
    list_bar(eve, 80, 700, grade: :aisi_1045),
    list_bar(kay, 80, 650, grade: :en19),
    list_bar(eve, 80, 800),
    list_bar(kay, 70, 2000, grade: :aisi_1045),
  ]
  Neighbors { kay, eve, mia: hired(sam, "mia"), sam }
}

// Has the admin disable or enable someone's account.
pub fn set_disabled(name: Str, is_disabled: Bool) {
  admin = signed_in("admin")
  admin.send(Server.people.set_disabled(id_of(admin, name), is_disabled))
}

pub fn list_bar(
  keeper: TestClient,
  diameter: Diameter,
  length: Length,
  grade: Grade = :en8,
) -> Int {
  keeper.send(Server.bars.add(BarDetails { grade, diameter, length }))
}

pub fn correct(keeper: TestClient, number: Int, make_edit: fn(edit BarDetails)) {
  was = keeper.send(Server.bars.one(number)).editable else panic("it isn't theirs")
  var details = copy was
  make_edit(edit details)
  _ = keeper.send(Server.bars.correct(number, Edit.of(was, details)))
}

pub fn length_of(member: TestClient, number: Int) -> Stretch {
  member.send(Server.bars.one(number)).stock.length
}

pub fn choosing(member: TestClient, number: Int) -> Seen<requests.Choice> {
  stock = member.send(Server.bars.one(number)).stock
  Seen.of(requests.Choice { number, grade: stock.grade, diameter: stock.diameter })
}

// The call that asks for a length of a bar, as the member sees that bar now.
pub fn asking(
  member: TestClient,
  number: Int,
  length: Length,
  purpose: Str = "Pump shaft",
  is_urgent: Bool = false,
) -> ExportCall<Text> {
  Server.requests.ask(choosing(member, number), none, requests.Wanted {
    length,
    purpose,
    is_urgent,
  })
}

// Returns the request's id.
pub fn ask_for(member: TestClient, number: Int, length: Length) -> Text {
  member.send(asking(member, number, length))
}

// Sends the request, and takes it as far as that status.
pub fn deal(
  asker: TestClient,
  request: ExportCall<Text>,
  keeper: TestClient,
  status: Status,
  reply: Str,
) -> Reply {
  asked = asker.post_call(request)
  id = asked.text_at("")
  if status is :agreed | :collected | :called_off { keeper.send(Server.requests.agree(id, reply)) }
  match status {
    :waiting | :agreed => {}
    :declined => keeper.send(Server.requests.decline(id, reply))
    :withdrawn => asker.send(Server.requests.withdraw(id))
    :collected => keeper.send(Server.requests.hand_over(id))
    :called_off => keeper.send(Server.requests.call_off(id))
  }

  asked
}

// Sends the calls together, and returns their replies. `simulate` tries only a few orders of a
// scene, so this also varies who starts, how far ahead, and whether their save is still being
// synced when the others arrive.
pub fn race(racers: [Call]) -> List<Reply> {
  gap = each(0ms, 1ms, 2ms, 5ms)
  shift = if gap > 0ms { each(0..racers.size) } else { 0 }
  set_disk_fault(each(DiskFault.ok, :slow(20ms)))
  simulate(only: [], () => tasks.map_index(racers.size, i => {
    if gap > 0ms { wait(gap * ((i + shift) % racers.size)) }
    racers[i].send()
  }))
}
