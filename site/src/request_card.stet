// One open request, as the shop that was sent it or the shop that made it sees it.
import widgets/dialog
import widgets/relative_time { RelativeTime }
import ../../share/cutting { Split }
import ../../share/direction { isolated }
import ../../share/searches { Search }
import ../../share/sizes { figure, mm }
import ../../src/request_lists { ShownRequest }
import ../../src/requests
import ./drawings { SplitDrawing }
import ./find_screen { search_address }
import ./steel_text { stock_name }

pub view RequestCard(
  request: ShownRequest,
  is_incoming: Bool,
  others: [ShownRequest] = [],
  is_under_need: Bool = false,
) {
  live may_answer = is_incoming and request.may_answer

  <article class="card stack request" tabindex="-1">
    <Heading request={request} is_incoming={is_incoming}/>
    <Purpose request={request}/>
    if request.is_unattended {
      <p class="alert warning">
        "Nobody can answer this, since {isolated(request.supplier.name)} has no storekeeper who can sign in."
      </p>
    }
    match request.outlook {
      some(:fits(split)) => {
        <SplitDrawing stock={request.bar} split={split} shaft={request.shaft}/>
        rivals = others.count(other => would_miss_out(other, request, split))
        if rivals > 0 {
          <p class="alert warning">
            "Agreeing leaves too little of this bar for {rivals.with_noun("other request", "other requests")}."
          </p>
        }
      }
      some(:blocked(reason)) => <p class="alert danger">"{reason} The request can't be agreed."</p>
      none => <Agreement request={request} is_incoming={is_incoming}/>
    }
    if request.status is :waiting {
      if @may_answer { <AnswerForm request={request}/> }
      if not is_incoming {
        <AskerButtons request={request} is_under_need={is_under_need}/>
      }
    } else if @may_answer {
      <HandOverButtons request={request}/>
    }
  </article>
}

fn would_miss_out(other: ShownRequest, granted: ShownRequest, split: Split) -> Bool {
  other.id != granted.id
    and other.bar_number == granted.bar_number
    and other.outlook is some(:fits(_))
    and other.piece.length > split.remainder
}

view Heading(request: ShownRequest, is_incoming: Bool) {
  live partner = if is_incoming { request.asking_shop } else { request.supplier }

  <div class="heading">
    <div>
      <h3>
        <a href="/bars/{request.bar_number}">
          "{stock_name(request.piece)} from bar {request.bar_number}"
        </a>
        if request.is_urgent { <span class="badge danger">"Mill stopped"</span> }
      </h3>
      <small>
        "{if is_incoming { "For" } else { "From" }} {isolated(@partner.name)}, {isolated(@partner.town)} · {isolated(@partner.phone)}"
      </small>
    </div>
    if request.status is :agreed {
      <span class="status success">"Agreed"</span>
    } else {
      <span class="status warning">"Waiting"</span>
    }
  </div>
}

view Purpose(request: ShownRequest) {
  <p>
    <span class="purpose">
      {isolated(request.purpose)}
      if request.shaft is some(shaft) {
        ", to finish at Ø{figure(shaft.diameter)} × {mm(shaft.length)}"
      }
    </span>
    <span class="muted">
      " · {isolated(request.asker)} asked " <RelativeTime at={request.asked_at} is_past={true}/>
    </span>
  </p>
}

view Agreement(request: ShownRequest, is_incoming: Bool) {
  <p class="alert success">
    if is_incoming {
      "Have this piece ready for them to collect."
    } else {
      "This piece is yours to collect."
    }
    if not request.reply.is_blank() { " The storekeeper wrote: “{isolated(request.reply)}”" }
  </p>
}

view AnswerForm(request: ShownRequest) {
  fn answer(is_agreed: Bool, reply: requests.Reply) {
    if not is_agreed { return await Server.requests.decline(request.id, reply) }

    length = if request.outlook is some(:fits(split)) { split.piece } else { request.piece.length }

    // A new request can slide under the pointer, so this names the one that was pressed.
    question: Text =
      "Give {isolated(request.asking_shop.name)} {mm(length)} of bar {request.bar_number}?"
    if await dialog.confirm(
      question,
      detail: "An agreed cut can't be undone.",
      accept: "Agree the cut",
    ) {
      await Server.requests.agree(request.id, reply)
    }
  }

  <form class="answer" on.submit={await answer(form)}>
    // In an input, Enter would press Agree for someone who is typing their reason to decline.
    <div>
      <textarea
        name="reply"
        rows="1"
        aria-label="Reply"
        placeholder="When to collect it, or why not"
      ></textarea>
    </div>
    <button
      class="primary"
      name="is_agreed"
      value="true"
      disabled={request.outlook is some(:blocked(_))}
    >
      "Agree"
    </button>
    <button name="is_agreed" value="false">"Decline"</button>
  </form>
}

view AskerButtons(request: ShownRequest, is_under_need: Bool) {
  <div class="row">
    <button on.click={await Server.requests.withdraw(request.id)}>"Withdraw"</button>
    if request.need_id is some(id) {
      if not is_under_need {
        <a class="button ghost" href="/needs/{id}">"See its need"</a>
      }
    } else if request.shaft is some(shaft) {
      <a class="button ghost" href={search_address(Search { shaft })}>"See other bars"</a>
    }
  </div>
}

view HandOverButtons(request: ShownRequest) {
  fn call_off() {
    detail = "The piece isn't added back to its bar, but you can list it as a new one."
    if await dialog.confirm(
      "Call this request off?",
      detail: detail,
      accept: "Call it off",
      is_destructive: true,
    ) {
      await Server.requests.call_off(request.id)
    }
  }

  <div class="row">
    <button on.click={await Server.requests.hand_over(request.id)}>"Mark as collected"</button>
    <button class="ghost" on.click={await call_off()}>"It won't be collected"</button>
  </div>
}
