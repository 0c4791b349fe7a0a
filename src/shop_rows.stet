// What's saved about a repair shop.
import unicode
import server/store
import ../share/sizes { SawWidth }

pub type ShopName = Text
  where not it.is_blank() and it.char_count() <= 60, "Enter a name of up to 60 characters."

pub type Town = Text
  where not it.is_blank() and it.char_count() <= 60, "Enter a town of up to 60 characters."

pub type Phone = Text
  where not it.is_blank() and it.char_count() <= 30, "Enter a number of up to 30 characters."

pub data Shop { name: ShopName, town: Town, phone: Phone, saw_width: SawWidth }

pub data ShopIndexes { name: store.Index<Text> }

pub ShopIndexes is store.Indexes<Text, Shop> {
  fn add_keys(edit self, _id: Text, shop: Shop) { @name.add_unique(unicode.name_key(shop.name)) }
}
