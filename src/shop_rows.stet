// What's saved about a repair shop.
import unicode
import server/store
import ../share/sizes { SawWidth }

pub type ShopName = Text
  where not it.is_blank() and it.char_count() <= 60, "Enter a name of up to 60 characters."

pub type Town = Text
  where not it.is_blank() and it.char_count() <= 60, "Enter a town of up to 60 characters."

pub type Phone = Text
  where not it.is_blank() and it.char_count() <= 30, "Enter a number of up to 30 characters."

pub data Shop { name: ShopName, town: Town, phone: Phone, saw_width: SawWidth }

pub data ShopIndexes { name: store.Index<Text> }

pub ShopIndexes is store.Indexes<Text, Shop> {
  fn add_keys(edit self, _id: Text, shop: Shop) { @name.add_unique(unicode.name_key(shop.name)) }
}

// An applicant has asked to join, and sees nothing of the shop until they're given another job.
pub type Job = applicant | machinist | storekeeper

pub data Worker { shop_id: Text, job: Job }

// Both are by shop id.
pub data WorkerIndexes { shop: store.Index<Text>, storekeepers: store.Index<Text> }

pub WorkerIndexes is store.Indexes<Text, Worker> {
  fn add_keys(edit self, _user_id: Text, worker: Worker) {
    @shop.add(worker.shop_id)
    if worker.job is :storekeeper { @storekeepers.add(worker.shop_id) }
  }
}
