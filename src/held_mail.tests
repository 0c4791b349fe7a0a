// Mail that can't be sent for a while, because the relay is down or a setting is wrong.
import test_tabs { css }
import server/scenarios { checkpoint, day, kill, mail_relay_address, set_peer, start, wait }
import ./account { signed_in }
import ./crew { hired, post_of }
import ./mailboxes { first_lines_to, mailed, warning_about }
import ./main { play }
import ./mills { Neighbors, ask_for, asking, deal, list_bar, neighbors, set_disabled }
import ./needs { saving }
import ./retiring { retiring_of }
import ./requests

with scenarios

// Mia has collected 610 mm of Kay's bar 1, and the mail about that has been sent.
fn with_collected_piece() -> Neighbors {
  people = neighbors()
  _ = deal(people.mia, asking(people.mia, 1, 610), people.kay, :collected, "")
  wait(1m)
  people
}

test "mail waits for the sender's address, which the log says, and is then sent once" {
  play(() => {
    Neighbors { kay, mia, .. } = with_collected_piece()
    since = checkpoint()
    start(["MAIL_FROM="])
    kay.send(retiring_of(kay, 1))
    _ = ask_for(mia, 4, 610)
    wait(1m)
    expect mailed(since).is_empty() and since.was_logged("mail is waiting")
    for _ in 0..2 {
      start(["MAIL_FROM=app@example.com"])
      wait(11m)
      expect mailed(since) == ["eve", "mia"]
      expect first_lines_to("mia", since) == [warning_about(1)]
      expect first_lines_to("eve", since) == ["You've been asked for a length of bar 4."]
    }
  })
}

test "a warning outlasts a month's outage and a wrong setting, and finds the shop's storekeeper" {
  set_time_limit(2m)
  play(() => {
    Neighbors { kay, sam, .. } = with_collected_piece()
    since = checkpoint()
    set_peer("smtp", :down)
    kay.send(retiring_of(kay, 1))
    wait(day)
    start(["MAIL_FROM="])
    wait(day)
    start(["MAIL_FROM=app@example.com"])
    wait(day * 7)
    sam.send(Server.crew.remove(post_of(sam, "mia")))
    wait(day * 21)
    set_peer("smtp", :ok)
    wait(1h)
    expect mailed(since) == ["sam"] and first_lines_to("sam", since) == [warning_about(1)]
  })
}

test "a held-up warning waits until its shop has someone, and is then sent just once" {
  set_time_limit(2m)
  play(() => {
    (Neighbors { kay, .. }, since) = (with_collected_piece(), checkpoint())
    set_peer("smtp", :down)
    kay.send(retiring_of(kay, 1))
    for name in ["mia", "sam"] { set_disabled(name, true) }
    set_peer("smtp", :ok)
    wait(day * 5)
    expect mailed(since).is_empty()
    set_disabled("sam", false)
    wait(1h)
    expect mailed(since) == ["sam"] and first_lines_to("sam", since) == [warning_about(1)]
    set_disabled("mia", false)
    wait(day)
    expect mailed(since) == ["sam"]
  })
}

test "a shop that has nobody when the bar is retired is never mailed, but sees the warning"
    with test_tabs {
  play(() => {
    (Neighbors { kay, .. }, since) = (with_collected_piece(), checkpoint())
    for name in ["mia", "sam"] { set_disabled(name, true) }
    kay.send(retiring_of(kay, 1))
    set_disabled("sam", false)
    wait(day)
    expect mailed(since).is_empty()
    tab = signed_in("sam").open_tab("/requests?show=history")
    expect tab.has_text(css("tbody"), "EN8 Ø90 × 610 mm from bar 1")
    expect tab.is_visible("The bar was wrongly described.")
  })
}

// ## Every kind of mail, and of trouble

table Trouble | setting: Str {
  outage      | ""
  no_sender   | "MAIL_FROM="
  bad_sender  | "MAIL_FROM=the exchange"
  no_relay    | "SMTP="
  bad_relay   | "SMTP=no port"
  no_links    | "SITE_URL="
  bad_links   | "SITE_URL=no address"
  bad_login   | "SMTP_LOGIN=no password"
}

fn begin(trouble: Trouble) {
  if trouble is :outage { set_peer("smtp", :down) } else { start([trouble.setting]) }
}

fn put_right() {
  set_peer("smtp", :ok)
  start([
    "SMTP={mail_relay_address("smtp")}",
    "SMTP_LOGIN=",
    "MAIL_FROM=app@example.com",
    "SITE_URL=https://app.example",
  ])
}

// Warnings and staff notices have to arrive. The rest is given up after three days.
test "whatever holds mail up, each kind is sent once afterward, unless it's been given up" {
  set_time_limit(5m)
  trouble = Trouble.all[each(0..Trouble.all.size)]
  (was_held_already, hours) = each((false, 70), (true, 70), (false, 80), (true, 80))
  play(() => {
    Neighbors { kay, eve, sam, mia } = with_collected_piece()
    (_, _, admin) = (hired(eve, "ned"), sam.send(saving()), signed_in("admin"))
    (agreed, declined) = (ask_for(mia, 1, 100), ask_for(mia, 3, 100))
    kay.send(Server.requests.agree(agreed, ""))
    wait(1m)

    since = checkpoint()
    begin(if was_held_already { :outage } else { trouble })
    kay.send(retiring_of(kay, 1))
    kay.send(Server.requests.decline(declined, ""))
    _ = [ask_for(mia, 3, 200)]
    _ = list_bar(kay, 80, 610)
    admin.send(Server.crew.set_job(post_of(eve, "ned"), :storekeeper))
    wait(1m)
    kill()
    start([])
    begin(trouble)
    wait(1h * hours)
    expect trouble is :outage or since.was_logged("mail is waiting")
    put_right()
    wait(1h)

    lasting: List<Text> = ["eve", "mia", "ned"]
    all: List<Text> = ["eve", "kay", "mia", "mia", "mia", "ned", "sam"]
    expect mailed(since) == if hours < 72 { all } else { lasting }
    expect first_lines_to("mia", since).has(warning_about(1))
  })
}

type Person = mia | sam | sue

// Mia collected the piece, and Sam and Sue keep her shop's store. Each step disables one of them,
// or enables them again.
test "a held-up warning goes to whoever is there once mail works, whoever came and went before" (
  steps: [Person; 5],
) {
  set_time_limit(5m)
  play(() => {
    Neighbors { kay, sam, .. } = with_collected_piece()
    (_, since) = (hired(sam, "sue", :storekeeper), checkpoint())
    set_peer("smtp", :down)
    kay.send(retiring_of(kay, 1))
    var away = Set<Person>()
    for person in steps {
      set_disabled(person.name, not away.has(person))
      if away.has(person) { away.swap_remove(person) } else { away.add(person) }
      wait(20m)
    }

    set_peer("smtp", :ok)
    wait(1h)
    there = Person.all.filter(it => not away.has(it)).map(it => Text(it.name))
    expect mailed(since) == if away.has(:mia) { there } else { ["mia"] }
  })
}

// A full mailbox or a sending limit can be worded as a refusal.
test "a warning that the relay refuses is tried again, and each storekeeper gets one" {
  play(() => {
    Neighbors { kay, sam, .. } = with_collected_piece()
    (_, since) = (hired(sam, "sue", :storekeeper), checkpoint())
    set_disabled("mia", true)
    set_peer("smtp", :status(550))
    kay.send(retiring_of(kay, 1))
    wait(30m)
    expect mailed(since).is_empty()
    set_peer("smtp", :ok)
    wait(1h)
    expect mailed(since) == ["sam", "sue"]
  })
}
