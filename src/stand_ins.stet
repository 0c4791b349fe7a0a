// Some mail has to reach a shop even if the person that it's for has gone. Its storekeepers who can
// sign in then stand in for them.
import json { Json }
import server/backend { Tx }
import ./attendance { can_sign_in, working_storekeepers }
import ./state { State }

// `passed_over` has whoever caused the mail, and the stand-ins who have been given it already.
pub data Addressee { user_id: Text, is_stand_in: Bool = false, passed_over: List<Text> = [] }
pub Addressee is Json { is_saved = true }

// Whom to mail about this change, for that person. Nobody is told of what they did themselves.
pub fn addressees(db: State, tx: Tx, shop_id: Str, user_id: Str) -> List<Addressee> {
  first = Addressee { user_id, passed_over: [tx.user_id] }
  first.or_stand_ins(db, shop_id).filter(it => it.user_id != tx.user_id)
}

// Ask this again just before sending, since mail can be held up for days.
pub fn Addressee.is_there(self, db: State, shop_id: Str) -> Bool {
  worker = db.workers.get(@user_id) else return false
  has_job = if @is_stand_in { worker.job is :storekeeper } else { worker.job is not :applicant }
  worker.shop_id == shop_id and has_job and can_sign_in(db, @user_id)
}

pub fn Addressee.or_stand_ins(self, db: State, shop_id: Str) -> List<Addressee> {
  if @is_there(db, shop_id) { return [copy self] }
  chosen = working_storekeepers(db, shop_id).filter(id => not @passed_over.has(id))
  chosen.map(id => Addressee { user_id: id, is_stand_in: true, passed_over: @passed_over + chosen })
}
