// What's saved about a repair shop.
import unicode
import server/store
import ../share/sizes { SawWidth }

pub type ShopName = Text
  where not it.is_blank() and it.char_count() <= 60, "Enter a name of up to 60 characters."

pub type Town = Text
  where not it.is_blank() and it.char_count() <= 60, "Enter a town of up to 60 characters."

pub type Phone = Text
  where not it.is_blank() and it.char_count() <= 30, "Enter a number of up to 30 characters."

pub data Shop { name: ShopName, town: Town, phone: Phone, saw_width: SawWidth }

// What a reader sees of a name, without its case, its spacing or the style of its letters.
pub fn look_of(name: Str) -> Text {
  var look = ""
  for letter in unicode.name_key(unicode.nfkc(name)).chars {
    if leaves_ink(letter) { look.push_char(letter) }
  }

  unicode.nfc(look)
}

const braille_blank: Char = '\u{2800}'

fn leaves_ink(letter: Char) -> Bool {
  unicode.category(letter) is not :space_separator | :line_separator | :paragraph_separator
      | :control
    and not unicode.is_default_ignorable(letter)
    and letter != braille_blank
}

// `look` isn't unique, since an earlier release let in names that look alike. A rule stops new
// ones.
pub data ShopIndexes { name: store.Index<Text>, look: store.Index<Text> }

pub ShopIndexes is store.Indexes<Text, Shop> {
  fn add_keys(edit self, _id: Text, shop: Shop) {
    @name.add_unique(unicode.name_key(shop.name))
    @look.add(look_of(shop.name))
  }
}

// An applicant has asked to join, and sees nothing of the shop until they're given another job.
pub type Job = applicant | machinist | storekeeper

pub data Worker { shop_id: Text, job: Job }

// Both are by shop id.
pub data WorkerIndexes { shop: store.Index<Text>, storekeepers: store.Index<Text> }

pub WorkerIndexes is store.Indexes<Text, Worker> {
  fn add_keys(edit self, _user_id: Text, worker: Worker) {
    @shop.add(worker.shop_id)
    if worker.job is :storekeeper { @storekeepers.add(worker.shop_id) }
  }
}
