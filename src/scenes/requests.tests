// Logging a request. The rules for its reference are in references.tests.
import tasks
import server/scenarios
import ./helpers { Desk, add_desk, ids_listed, refusal, with_server }

with scenarios

test "a request is logged as it was sent, and can be found again" {
  with_server(() => {
    tai = add_desk("Tai")
    id = tai.post_request("A1", "welsh", "phone").int_at("id")
    _ = tai.post_request("A2", "english", "web")
    shown = tai.clerk.get("/requests/{id}")
    expect shown.text_at("language") == "welsh" and shown.text_at("channel") == "phone"
    expect shown.text_at("received_at") == "2027-02-01T09:00:00.000Z"

    for filter in ["reference=A2", "language=english", "channel=web"] {
      found = tai.clerk.get("/requests?{filter}")
      expect found.int_at("items.size") == 1 and found.text_at("items.0.reference") == "A2"
    }

    expect tai.clerk.get("/requests?service_id={tai.service_id}").int_at("items.size") == 2
    expect tai.clerk.get("/requests?service_id=99").int_at("items.size") == 0
  })
}

test "a request with an unknown language or channel, or an impossible time, is refused" {
  with_server(() => {
    tai = add_desk("Tai")
    expect tai.post_request("A1", "french").text_at("field") == "language"
    expect tai.post_request("A1", channel: "pigeon").text_at("field") == "channel"
    for at in [Moment.epoch(), Clock.now() + 1h] {
      expect tai.post_request("A1", at: at).text_at("field") == "received_at"
    }

    expect tai.clerk.get("/requests").int_at("items.size") == 0
  })
}

test "a request from a clock that's ahead hasn't waited yet" {
  with_server(() => {
    expect add_desk("Tai").post_request("A1", at: Clock.now() + 2m).int_at("wait_seconds") == 0
  })
}

test "a request that's sent several times at once is logged once" {
  with_server(() => {
    tai = add_desk("Tai")
    statuses = tasks.map_index(3, _ => tai.post_request("A1").status())
    expect statuses.sorted() == [201, 409, 409]
    expect add_desk("Treth").post_request("A1").status() == 201
  })
}

test "a retry under one key gets the first reply, even if that was lost" {
  with_server(() => {
    desk = add_desk("Tai")
    tai = Desk { ..copy desk, clerk: desk.clerk.with_header("idempotency-key", "k") }
    _ = simulate(only: [:lost_reply], () => tai.post_request("A1"))
    expect tai.post_request("A1").status() == 201
    expect desk.clerk.get("/requests").int_at("items.size") == 1
  })
}

test "a key can't be used again for another request" {
  with_server(() => {
    desk = add_desk("Tai")
    tai = Desk { ..copy desk, clerk: desk.clerk.with_header("idempotency-key", "k") }
    expect tai.post_request("H-1").status() == 201
    expect refusal(tai.post_request("H-2")) == "409 key_reused"
    expect ids_listed(desk.clerk, "") == [1]
  })
}
