// A person's own shop.
import editing { Draft }
import widgets/dialog
import widgets/toasts
import ../../share/direction { isolated }
import ../../share/sizes { mm }
import ../../src/crew
import ../../src/shops { OwnShop, Details }
import ./crew_list { CrewList }
import ./layout { Field, Shell, SizeField }

view ShopScreen() at "/shop" in Shell {
  live shop = await Server.shops.mine()
  live details = @shop.details
  live colleagues = Server.crew.list(@shop.id)

  fn leave() {
    id = copy @shop.id
    detail = "You'll need a storekeeper to let you back in."
    if await dialog.confirm(
      "Leave {isolated(@details.name)}?",
      detail: detail,
      accept: "Leave",
      is_destructive: true,
    ) {
      await Server.crew.leave(id)
    }
  }

  <title>{@details.name}</title>
  <main class="flow">
    <header>
      <hgroup>
        <h1>{isolated(@details.name)}</h1>
        <p>
          "{isolated(@details.town)} · {isolated(@details.phone)} · {mm(@details.saw_width)} saw"
        </p>
      </hgroup>
    </header>
    <div class="columns">
      <section class="wide">
        <hgroup>
          <h2>"Who works here"</h2>
          <p>"To join, a colleague creates an account on this site and picks this shop."</p>
        </hgroup>
        if @colleagues is some(colleagues) { <CrewList colleagues={colleagues}/> }
        <div><button on.click={await leave()}>"Leave this shop"</button></div>
      </section>
      if @shop.may_edit { <ShopEditor shop={@shop}/> }
    </div>
  </main>
}

view ShopEditor(shop: OwnShop) {
  var draft = Draft.of(shop.details)

  <form
    class="card"
    edits={edit @draft}
    key={shop.id}
    on.submit={
      await Server.shops.update(form)
      toasts.show("The shop's details are saved.", kind: :success)
    }
  >
    <h2>"Details"</h2>
    <ShopFields shop={edit @draft}/>
    <footer><button class="primary">"Save"</button></footer>
  </form>
}

pub view ShopFields(edit shop: Draft<Details>) {
  <Field label="Shop name" value={edit @shop.name} required autocomplete="organization"/>
  <Field label="Town" value={edit @shop.town} required/>
  <Field label="Store phone" type="tel" value={edit @shop.phone} required/>
  <SizeField
    label="Saw width"
    hint="What your saw takes from a bar with each cut."
    value={edit @shop.saw_width}
  />
}
