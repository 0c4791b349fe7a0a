// The board, which has every shop's bars, and the rack, which has the person's own shop's.
import locale
import extra/data_table { FilterOption }
import ../../share/direction { isolated }
import ../../src/bars
import ../../src/marks
import ../../src/shops
import ./bar_forms { NewBarForm }
import ./bar_table { BarTable }
import ./layout { Shell }
import ./steel_text { kg }

// A filter would otherwise list these as they were written, and not isolated.
fn options_for(names: [Text]) -> List<FilterOption> {
  var distinct = Set.of(names).into_list()
  locale.sort_by(edit distinct, name => name)
  distinct.map(name => FilterOption { value: name, label: isolated(name) })
}

view BoardScreen() at "/bars" in Shell {
  live listings = await Server.bars.board()
  live marks = await Server.marks.by_bar()

  <title>"The board"</title>
  <main class="flow">
    <hgroup><h1>"The board"</h1><p>"Every round bar that a shop can spare."</p></hgroup>
    <dl class="stats">
      <div><dt>"Bars"</dt><dd>"{@listings.size.with_commas()}"</dd></div>
      <div><dt>"Steel on offer"</dt><dd>{kg(@listings.sum(it => it.stock.kilograms()))}</dd></div>
      <div>
        <dt>"Shops offering"</dt><dd>"{Set.of(@listings.map(it => it.shop.name)).size}"</dd>
      </div>
    </dl>
    <BarTable
      listings={@listings}
      marks={@marks}
      more_columns={[
        data_table.column("shop", "Shop", options: options_for(@listings.map(it => it.shop.name))),
        data_table.column("town", "Town", options: options_for(@listings.map(it => it.shop.town))),
      ]}
      label="Bars on the board"
      empty="No bars are listed. Storekeepers list them from their rack."
    />
  </main>
}

view RackScreen() at "/rack" in Shell {
  live listings = await Server.bars.rack()
  live marks = await Server.marks.by_bar()
  live shop = await Server.shops.mine()
  live offered = @listings.filter(it => it.availability is :on_board)

  <title>"Our rack"</title>
  <main class="flow">
    <hgroup>
      <h1>"Our rack"</h1>
      weight = kg(@offered.sum(it => it.stock.kilograms()))
      <p>
        "{isolated(@shop.details.name)} has {@offered.size.with_noun("bar", "bars")} on the board, weighing {weight}."
      </p>
    </hgroup>
    if @shop.may_edit { <NewBarForm/> }
    <BarTable
      listings={@listings.filter(it => it.availability is not :used_up)}
      marks={@marks}
      more_columns={[
        data_table.column("place", "Kept at"),
        data_table.column("status", "Status", filter: true),
      ]}
      label="Our bars"
      empty="Your shop has no bars listed."
    />
  </main>
}
