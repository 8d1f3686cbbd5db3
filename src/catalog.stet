// The council's departments, the services that each one offers, and the channels to ask by.
import error
import json { Json }
import sql { Row }
import unicode
import server/db { Page, Tx }
import server/http { Created }
import server/owned
import server/row_ids { Id }
import server/verbs { Verbs }
import ./access { Departments, Login, Officer, Services, Viewer }

pub fn add_routes(edit router: http.Router<Login>) {
  router.change("POST /departments", add_department)
  router.query("GET /departments", list_departments)
  router.change("POST /services", add_service)
  router.query("GET /services", list_services)
}

// Reads a list's `after` and `limit` from the query string.
pub type Paging = owned.Wanted<200>

pub type Channel = phone | email | letter | web | in_person | social_media
pub Channel is Json
pub Channel is Row

pub type Name = Text
  where 1 <= it.char_count() <= 100 and unicode.trim(it) == it,
    "must have 1 to 100 characters, with no space at either end"

data NewDepartment is Json { name: Name }
data Department is Json, Row { id: Id<Departments>, name: Text }

fn add_department(officer: Officer, edit tx: Tx, new: NewDepartment) -> Created<Department> {
  added = tx.execute_one<Department>("""
    insert into {access.departments_to_manage(officer)} (name, name_key)
    values ({new.name}, {unicode.name_key(new.name)})
    on conflict (name_key) do nothing returning *
    """)
  Created(added else fail error.conflict("A department has that name.", code: "name_taken"))
}

fn list_departments(_: Viewer, edit tx: Tx, paging: Paging) -> Page<Department> {
  tx.page<Department>(access.departments(), "id", paging.page())
}

pub fn check_department(edit tx: Tx, id: Int) {
  found = tx.find<Department>(access.departments(), id)
  _ = error.check_field("department_id", found, "must be a department's id")
}

data NewService is Json { department_id: Int, name: Name }
data Service is Json, Row { id: Id<Services>, department_id: Int, name: Text }

fn add_service(officer: Officer, edit tx: Tx, new: NewService) -> Created<Service> {
  check_department(edit tx, new.department_id)
  added = tx.execute_one<Service>("""
    insert into {access.services_to_manage(officer)} (department_id, name, name_key)
    values ({new.department_id}, {new.name}, {unicode.name_key(new.name)})
    on conflict (department_id, name_key) do nothing returning *
    """)
  Created(added else fail error.conflict("The department has that service.", code: "name_taken"))
}

fn list_services(_: Viewer, edit tx: Tx, paging: Paging) -> Page<Service> {
  tx.page<Service>(access.services(), "id", paging.page())
}

pub fn check_service(edit tx: Tx, id: Int) {
  found = tx.find<Service>(access.services(), id)
  _ = error.check_field("service_id", found, "must be a service's id")
}

// ## Names for the report

// Which category a part of the report is about. A category is one service by one channel.
pub data CategoryName {
  department_id: Int,
  department: Text,
  service_id: Int,
  service: Text,
  channel: Channel,
}

pub CategoryName is Json
pub CategoryName is Row

pub data NamedService is Row {
  department_id: Int,
  department: Text,
  service_id: Int,
  service: Text,
}

// A statement joins these on `service_id`, to have all of a CategoryName's columns but the channel.
pub fn named_services() -> sql.Rows<NamedService> {
  """
    select department.id as department_id, department.name as department,
      service.id as service_id, service.name as service
    from {access.services()}
    join {access.departments()} on department.id = service.department_id
    """
}
