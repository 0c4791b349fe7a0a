// Mail that tells a shop what the exchange's staff have done to its people.
import json { Json }
import server/backend { Tx }
import server/jobs

// It's worded when the change is made, since names and jobs may be different by the time it's sent.
data Notice { user_id: Text, text: Text }
Notice is Json { is_saved = true }

data Notices {}

Notices is jobs.Queue {
  name = "staff_notices"
  Value = Notice
}

// This has the change's time, so that a rule can tell its notice from one that's been held up.
fn owner_for(tx: Tx, user_id: Str) -> Text { "{user_id} {tx.now}" }

pub fn is_queued_for(tx: Tx, user_id: Str) -> Bool {
  Notices {}.count_for(tx, owner_for(tx, user_id)) > 0
}

// The mail is sent once this change has been saved.
pub fn tell(edit tx: Tx, user_id: Str, text: Str) {
  owner = owner_for(tx, user_id)
  Notices {}.add(edit tx, owner, Notice { user_id, text })
}
