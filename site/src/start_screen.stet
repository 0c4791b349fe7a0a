// What someone sees in place of any screen until they've been let into a shop.
import editing { Draft }
import ../../share/direction { isolated }
import ../../src/crew
import ../../src/shops { Details, ShopEntry }
import ./shop_screen { ShopFields }

pub view StartScreen() {
  live workplace = Server.shops.my_workplace()

  <title>"Where do you work?"</title>
  <main class="flow">
    <header>
      <hgroup>
        <h1>"Where do you work?"</h1>
        <p>"Bars are listed and asked for in a repair shop's name."</p>
      </hgroup>
    </header>
    match @workplace {
      some(some(chosen)) => <Waiting shop={chosen.shop}/>
      some(none) => <div class="columns"><Directory/><NewShopForm/></div>
      none => <div class="skeleton"></div>
    }
  </main>
}

view Waiting(shop: ShopEntry) {
  <section class="card stack">
    <h2>"Waiting for {isolated(shop.name)}"</h2>
    <p>
      "Ask its storekeeper to let you in from their Shop screen. This page will then open by itself."
    </p>
    <div><button on.click={await Server.crew.leave(shop.id)}>"Choose another shop"</button></div>
  </section>
}

view Directory() {
  live directory = Server.shops.directory()

  <section class="card stack">
    <hgroup><h2>"Join your shop"</h2><p>"Its storekeeper will let you in."</p></hgroup>
    if @directory?.is_empty() == true {
      <p class="empty">"There are no shops yet. Yours can be the first."</p>
    }
    <ul class="list">
      for shop in (@directory else []) {
        <li>
          <div>{isolated(shop.name)}<small>{isolated(shop.town)}</small></div>
          <button
            aria-label="Ask to join {shop.name}"
            on.click={await Server.crew.ask_to_join(shop.id)}
          >
            "Ask to join"
          </button>
        </li>
      }
    </ul>
  </section>
}

view NewShopForm() {
  var draft = Draft<Details>.blank()

  <form class="card" edits={edit @draft} key={1} on.submit={_ = await Server.shops.set_up(form)}>
    <hgroup>
      <h2>"Or set it up"</h2>
      <p>"You'll be its storekeeper, who lists its bars and answers requests."</p>
    </hgroup>
    <ShopFields shop={edit @draft}/>
    <button class="primary">"Set up the shop"</button>
  </form>
}
