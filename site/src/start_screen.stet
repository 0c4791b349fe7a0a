// Where someone who has no shop yet finds theirs.
import ../../src/shops
import ./layout { Shell }

view StartScreen() at "/" in Shell {
  live directory = await Server.shops.directory()

  <main class="flow">
    <h1>"Where do you work?"</h1>
    if @directory.is_empty() {
      <p class="empty">"There are no shops yet. Yours can be the first."</p>
    }
    <ul class="list">
      for shop in @directory {
        <li><div>{shop.name}<small>{shop.town}</small></div></li>
      }
    </ul>
  </main>
}
