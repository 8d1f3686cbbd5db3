// What happens when another program writes to the database.
import server/scenarios { Reply }
import ./helpers {
  Desk, add_desk, admin, email_target, is_refused, officer, opening, phone_target, post_department,
  post_service, set_target, with_server, withdraw,
}

with scenarios

// ## The log is never rewritten

test "the database itself refuses to rewrite or drop what's been logged" {
  with_server(() => {
    tai = add_desk("Tai")
    _ = tai.post_reply(tai.post_request("A1").int_at("id"), "english", opening + 1h)
    _ = withdraw(officer(), tai.post_request("A2").int_at("id"))
    expect is_refused("update request set channel = 'web' where id = 1")
    expect is_refused("update request set received_at = now() where id = 1")
    expect is_refused("update request set withdrawn_at = now() where id = 1")
    expect is_refused("update request set withdrawn_because = 'Slow' where id = 2")
    expect is_refused("delete from request where id = 2")
    expect is_refused("update reply set sent_at = now()")
    expect is_refused("delete from reply")
  })
}

// The request has no replies and isn't withdrawn, so the rules about those can't refuse these.
test "the database itself keeps each thing that was logged about a request" {
  with_server(() => {
    (tai, _) = (add_desk("Tai"), add_desk("Treth"))
    expect post_service(officer(), tai.department_id, "Repairs").int_at("id") == 3
    _ = tai.post_request("A1")
    expect is_refused("update request set id = 99")
    expect is_refused("update request set reference = 'A2'")
    expect is_refused("update request set language = 'english'")
    expect is_refused("update request set service_id = 3")
    expect is_refused("update request set department_id = 2, service_id = 2")
    expect is_refused("update service set department_id = 2 where id = 1")
    expect is_refused("delete from request")
    expect is_refused("insert into request values (8, 1, 'A1', 1, 'web', 'welsh', now())")
    expect not is_refused("insert into request values (8, 1, 'A2', 1, 'web', 'welsh', now())")
  })
}

test "the database itself refuses to empty the log" {
  with_server(() => {
    tai = add_desk("Tai")
    _ = tai.post_reply(tai.post_request("A1").int_at("id"), "english", opening + 1h)
    expect is_refused("truncate reply")
    expect is_refused("truncate request cascade")
  })
}

// ## Id counters that are left behind

// An import or a restore can add rows with their ids, and leave the counter behind them.
test "a new request isn't called already logged because an imported one has the next id" {
  with_server(() => {
    tai = add_desk("Tai")
    expect not is_refused("insert into request values (1, 1, 'old', 1, 'web', 'welsh', now())")
    expect tai.post_request("A1").status() == 500
    expect tai.post_request("A1").int_at("id") == 2
  })
}

// Sends something new to the route that adds rows to this table.
fn Desk.add_to(self, table_name: Str) -> Reply {
  match table_name {
    "department" => post_department(officer(), "Treth")
    "service" => post_service(officer(), @department_id, "Repairs")
    "account" => admin().post("/accounts", `{"name":"Nia","role":"officer"}`)
    "request" => @post_request("A2")
    "reply" => @post_reply(1, "welsh", opening + 1h)
    "target" => officer().post("/targets", phone_target)
    else => panic("no route adds to that table")
  }
}

// A client gives up after a 409, and tries again after a 500.
test "nothing new is said to be there already, whichever table's id counter is behind" {
  table_name = each("department", "service", "account", "request", "reply", "target")
  with_server(() => {
    tai = add_desk("Tai")
    _ = tai.post_reply(tai.post_request("A1").int_at("id"), "english", opening + 1h)
    set_target(email_target)
    expect not is_refused("""
      select setval('department_id_seq', 1, false), setval('service_id_seq', 1, false),
        setval('account_id_seq', 2, false), setval('request_id_seq', 1, false),
        setval('reply_id_seq', 1, false), setval('target_id_seq', 1, false)
      """)
    expect tai.add_to(table_name).status() == 500
    expect tai.add_to(table_name).status() == 201
  })
}
