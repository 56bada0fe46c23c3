// The parts that the charity supplies.
import error
import json { Json }
import server/db { Tx }
import server/http { Created }
import server/verbs { Verbs }
import ./access { Coordinator }
import ./api { Added, Name }

pub fn add_routes(edit router: http.Router<Text>) { router.change("POST /parts", add_part) }

data NewName is Json { name: Name }

fn add_part(coordinator: Coordinator, edit tx: Tx, new: NewName) -> Created<Added> {
  added = tx.execute_one<Added>("""
    insert into {access.parts_for(coordinator)} (name) values ({new.name})
    on conflict (name) do nothing returning id
    """)
  Created(added else fail error.conflict(code: "name_taken"))
}
