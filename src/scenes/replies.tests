// Replies, and the waiting clock that they stop.
import tasks
import server/scenarios { wait }
import ./helpers { Desk, add_desk, is_refused, officer, opening, with_server }

with scenarios

test "a reply in the wrong language leaves the clock running, until one in the right language" {
  with_server(() => {
    tai = add_desk("Tai")
    for (asked_for, other) in [("welsh", "english"), ("english", "welsh")] {
      id = tai.post_request(asked_for, asked_for).int_at("id")
      replied = tai.post_reply(id, other, opening + 1h)
      expect replied.json_at("answered_at") == "null"
      expect tai.clerk.get("/requests?is_waiting=true").int_at("items.0.id") == id

      wait(1m)
      expect tai.clerk.get("/requests/{id}").int_at("wait_seconds")
        == replied.int_at("wait_seconds") + 60
      expect tai.post_reply(id, asked_for, opening + 3h).int_at("wait_seconds") == 3 * 3600
      expect tai.clerk.get("/requests?is_waiting=true").int_at("items.size") == 0
      expect tai.clerk.get("/requests/{id}/replies").text_at("items.0.language") == other
    }
  })
}

test "the earliest reply that the resident asked for counts, whenever it's logged" {
  with_server(() => {
    tai = add_desk("Tai")
    id = tai.post_request("A1").int_at("id")
    expect tai.post_reply(id, "welsh", opening + 50s).int_at("wait_seconds") == 50
    expect tai.post_reply(id, "welsh", opening + 60s).int_at("wait_seconds") == 50
    expect tai.post_reply(id, "english", opening + 10s).int_at("wait_seconds") == 50
    expect tai.post_reply(id, "bilingual", opening + 20.9s).int_at("wait_seconds") == 20
    expect tai.post_reply(id, "welsh", opening).int_at("wait_seconds") == 0
  })
}

test "replies that are logged at once all count" {
  with_server(() => {
    tai = add_desk("Tai")
    id = tai.post_request("A1").int_at("id")
    replies = [("welsh", 30s), ("english", 10s), ("welsh", 20s), ("bilingual", 40s)]
    statuses =
      tasks.map_index(4, i => tai.post_reply(id, replies[i].0, opening + replies[i].1).status())
    expect statuses.all(status => status == 201)
    expect tai.clerk.get("/requests/{id}").int_at("wait_seconds") == 20
    expect tai.clerk.get("/requests/{id}/replies").int_at("items.size") == 4
  })
}

test "whatever fails, a reply and its clock are saved together, and a retry logs it once" {
  set_time_limit(120s)
  with_server(() => {
    desk = add_desk("Tai")
    id = desk.post_request("A1").int_at("id")
    tai = Desk { ..copy desk, clerk: desk.clerk.with_header("idempotency-key", "k") }
    first = simulate(() => tai.post_reply(id, "welsh", opening + 1h))

    is_saved = desk.clerk.get("/requests/{id}/replies").int_at("items.size") == 1
    expect is_saved == (desk.clerk.get("/requests/{id}").json_at("answered_at") != "null")
    if first.end is :status(201) { expect is_saved }

    expect tai.post_reply(id, "welsh", opening + 1h).int_at("wait_seconds") == 3600
    expect desk.clerk.get("/requests/{id}/replies").int_at("items.size") == 1
  })
}

test "a reply can't come before its request, from the future or from another department" {
  with_server(() => {
    (tai, treth) = (add_desk("Tai"), add_desk("Treth"))
    id = tai.post_request("A1").int_at("id")
    expect tai.post_reply(id, "welsh", opening - 1s).text_at("field") == "sent_at"
    expect tai.post_reply(id, "welsh", opening + 24h * 29).text_at("field") == "sent_at"
    expect treth.post_reply(id, "welsh", opening + 1h).status() == 404
    expect treth.clerk.get("/requests/{id}/replies").status() == 404
    expect officer().get("/requests/{id}/replies").int_at("items.size") == 0
  })
}

test "the database itself refuses to stop a clock at the wrong reply" {
  with_server(() => {
    tai = add_desk("Tai")
    _ = tai.post_reply(tai.post_request("A1").int_at("id"), "english", opening + 1h)
    expect is_refused("update request set answered_at = (select sent_at from reply)")
    expect is_refused("insert into reply values (8, 1, 'welsh', now())")
    expect is_refused("insert into reply values (8, 1, 'english', '2027-01-01')")
    expect not is_refused("insert into reply values (8, 1, 'english', now())")
  })
}
