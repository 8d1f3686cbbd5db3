// The council's departments.
import error
import json { Json }
import sql { Row }
import unicode
import server/db { Tx }
import server/http { Created, Staff }
import server/row_ids { Id }
import server/verbs { Verbs }
import ./access { Departments }

pub fn add_routes(edit router: http.Router<Text>) {
  router.change("POST /departments", add_department)
}

pub type Name = Text
  where 1 <= it.char_count() <= 100 and unicode.trim(it) == it,
    "must have 1 to 100 characters, with no space at either end"

data NewDepartment is Json { name: Name }
data Department is Json, Row { id: Id<Departments>, name: Text }

fn add_department(officer: Staff<Text>, edit tx: Tx, new: NewDepartment) -> Created<Department> {
  added = tx.execute_one<Department>("""
    insert into {access.departments_to_manage(officer)} (name, name_key)
    values ({new.name}, {unicode.name_key(new.name)})
    on conflict (name_key) do nothing returning *
    """)
  Created(added else fail error.conflict("A department has that name.", code: "name_taken"))
}
