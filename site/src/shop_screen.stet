// A person's own shop.
import editing { Draft }
import widgets/toasts
import ../../share/sizes { mm }
import ../../src/shops { OwnShop, Details }
import ./layout { Field, Shell, SizeField }

view ShopScreen() at "/" in Shell {
  live shop = await Server.shops.mine()
  live details = @shop.details

  <title>{@details.name}</title>
  <main class="flow">
    <header>
      <hgroup>
        <h1>{@details.name}</h1>
        <p>"{@details.town} · {@details.phone} · {mm(@details.saw_width)} saw"</p>
      </hgroup>
    </header>
    <div class="columns">
      if @shop.may_edit { <ShopEditor shop={@shop}/> }
    </div>
  </main>
}

view ShopEditor(shop: OwnShop) {
  var draft = Draft.of(shop.details)

  <form
    class="card"
    edits={edit @draft}
    key={shop.id}
    on.submit={
      await Server.shops.update(form)
      toasts.show("The shop's details are saved.", kind: :success)
    }
  >
    <h2>"Details"</h2>
    <ShopFields shop={edit @draft}/>
    <footer><button class="primary">"Save"</button></footer>
  </form>
}

pub view ShopFields(edit shop: Draft<Details>) {
  <Field label="Shop name" value={edit @shop.name} required autocomplete="organization"/>
  <Field label="Town" value={edit @shop.town} required/>
  <Field label="Store phone" type="tel" value={edit @shop.phone} required/>
  <SizeField
    label="Saw width"
    hint="What your saw takes from a bar with each cut."
    value={edit @shop.saw_width}
  />
}
