// Where the exchange's staff look after any shop's people.
import ../../share/direction { isolated }
import ../../src/crew
import ../../src/shops
import ./crew_list { CrewList }
import ./layout { Shell }

view AllShops() at "/people/shops" in Shell {
  live directory = await Server.shops.directory()

  <title>"Shops"</title>
  <main class="flow">
    <hgroup>
      <h1>"Shops"</h1>
      <p>"Open a shop to let someone in, or to give it a new storekeeper."</p>
    </hgroup>
    if @directory.is_empty() { <p class="empty">"No shop has been set up yet."</p> }
    <ul class="list">
      for shop in @directory {
        <li>
          <div>
            <a href="/people/shops/{shop.id}">{isolated(shop.name)}</a>
            <small>{isolated(shop.town)}</small>
          </div>
        </li>
      }
    </ul>
  </main>
}

view ShopCrew(id: Text) at "/people/shops/{id}" in Shell {
  live directory = await Server.shops.directory()
  live colleagues = await Server.crew.list(id)
  live name = @directory.first_where(shop => shop.id == id)?.name else "There's no such shop."

  <title>{@name}</title>
  <main class="flow">
    <h1>{isolated(@name)}</h1>
    <CrewList colleagues={@colleagues}/>
  </main>
}
