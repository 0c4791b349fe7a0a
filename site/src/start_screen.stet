// What someone sees in place of any screen until they've been let into a shop.
import editing { Draft }
import ../../src/shops { Details }
import ./shop_screen { ShopFields }

pub view StartScreen() {
  live directory = Server.shops.directory()

  task live { await Server.follow_changes() }

  <title>"Where do you work?"</title>
  <main class="flow start">
    <header>
      <hgroup>
        <h1>"Where do you work?"</h1>
        <p>"Bars are listed and asked for in a repair shop's name."</p>
      </hgroup>
      <a class="button ghost" href="/account">"Your account"</a>
      <button class="ghost" on.click={Server.sign_out("/")}>"Sign out"</button>
    </header>
    <div class="columns">
      <section class="card stack">
        <h2>"Join your shop"</h2>
        if @directory is some(directory) {
          if directory.is_empty() {
            <p class="empty">"There are no shops yet. Yours can be the first."</p>
          }
          <ul class="list">
            for shop in directory {
              <li><div>{shop.name}<small>{shop.town}</small></div></li>
            }
          </ul>
        }
      </section>
      <NewShopForm/>
    </div>
  </main>
}

view NewShopForm() {
  var draft = Draft<Details>.blank()

  <form class="card" edits={edit @draft} key={1} on.submit={_ = await Server.shops.set_up(form)}>
    <hgroup>
      <h2>"Or set it up"</h2>
      <p>"You'll be its storekeeper, who lists its bars and answers requests."</p>
    </hgroup>
    <ShopFields shop={edit @draft}/>
    <button class="primary">"Set up the shop"</button>
  </form>
}
