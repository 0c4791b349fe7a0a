// The requests that a shop has been sent, and those that it has made.
import widgets/tabs
import ../../src/request_lists
import ../../src/shops
import ./layout { Shell }
import ./request_card { RequestCard }
import ./request_history { History }

type Tray = incoming | outgoing | history

view RequestsScreen(edit show: Tray? = none) at "/requests" in Shell {
  live requests = await Server.request_lists.open()
  live shop = await Server.shops.mine()
  live incoming = @requests.filter(it => it.is_to_us)
  live outgoing = @requests.filter(it => it.is_from_us)
  live tray = @show else if @shop.may_edit { Tray.incoming } else { Tray.outgoing }

  <title>"Requests"</title>
  <main class="flow">
    <h1>"Requests"</h1>
    <tabs.Tabs
      id="trays"
      aria-label="Requests to show"
      items={Tray.all}
      selected={@tray}
      on.select={@show = value}
    >
      view label(item) {
        match item {
          :incoming => "Asked of us ({@incoming.size})"
          :outgoing => "We asked ({@outgoing.size})"
          :history => "History"
        }
      }
    </tabs.Tabs>
    <tabs.Panel id="trays" class="stack">
      match @tray {
        :incoming => {
          if @incoming.is_empty() { <p class="empty">"Nobody is waiting for your steel."</p> }
          for request in @incoming {
            <RequestCard request={request} is_incoming={true} others={@incoming}/>
          }
        }
        :outgoing => {
          if @outgoing.is_empty() {
            <div class="empty">
              "Your shop isn't waiting for any steel."<a href="/">"Find a bar"</a>
            </div>
          }
          for request in @outgoing { <RequestCard request={request} is_incoming={false}/> }
        }
        :history => <History/>
      }
    </tabs.Panel>
  </main>
}
