// The admin sets up classes.
import json { Json }
import sql { Row }
import server/db { Page, Tx }
import server/http { Created, Staff }
import server/owned
import server/row
import server/row_ids { Id }
import server/verbs { Verbs }
import ./access { Bearer, Classes }
import ./names { Name }

pub fn add_routes(edit router: http.Router<Bearer>) {
  router.query("GET /classes", list_classes)
  router.change("POST /classes", add_class)
}

data NewClass is Json { name: Name }
data Class is Json, Row { id: Id<Classes>, name: Text }

fn add_class(admin: Staff<Bearer>, edit tx: Tx, new: NewClass) -> Created<Class> {
  Created(
    row.required(
      tx.execute_one<Class>(
        "insert into {access.all_classes(admin)} (name) values ({new.name}) returning id, name"
      )
    )
  )
}

fn list_classes(admin: Staff<Bearer>, edit tx: Tx, paging: owned.Wanted<100>) -> Page<Class> {
  tx.page<Class>(access.all_classes(admin), "id", paging.page())
}
