// Withdrawing a request that was logged by mistake.
import json
import tasks
import server/scenarios
import ./helpers { add_desk, add_officer, officer, opening, with_server, withdraw }

with scenarios

test "an officer withdraws a mistake, which stays in the log and can be logged again" {
  with_server(() => {
    tai = add_desk("Tai")
    id = tai.post_request("A1", "english").int_at("id")
    expect withdraw(tai.clerk, id).status() == 403
    expect officer().post("/requests/{id}/withdrawal", `{"reason":" "}`).status() == 400
    withdrawn = withdraw(officer(), id)
    expect withdrawn.int_at("withdrawn_by") == 1 and withdrawn.json_at("wait_seconds") == "null"
    expect withdraw(officer(), id).text_at("code") == "withdrawn"
    expect tai.post_reply(id, "english", opening + 1h).text_at("code") == "withdrawn"

    again = tai.post_request("A1", "welsh").int_at("id")
    expect tai.post_request("A1", "welsh").status() == 409
    expect tai.clerk.get("/requests?reference=A1").int_at("items.size") == 2
    expect tai.clerk.get("/requests?is_waiting=true").int_at("items.0.id") == again
    expect tai.clerk.get("/requests?is_withdrawn=true").text_at("items.0.withdrawn_because")
      == "Logged in the wrong language"
  })
}

test "a withdrawal names the officer who made it, and gives a reason of up to 1,000 characters" {
  with_server(() => {
    id = add_desk("Tai").post_request("A1").int_at("id")
    (account_id, nia) = add_officer("Nia")
    for (length, status) in [(1001, 400), (1000, 200)] {
      body = json.object().put("reason", "ŵ".repeat(length)).finish()
      expect nia.post("/requests/{id}/withdrawal", body).status() == status
    }

    expect nia.get("/requests/{id}").int_at("withdrawn_by") == account_id
    expect nia.get("/report").int_at("requests.excluded.withdrawn") == 1
  })
}

test "of a reply and two withdrawals at once, one withdrawal counts, and nothing follows it" {
  with_server(() => {
    tai = add_desk("Tai")
    id = tai.post_request("A1").int_at("id")
    replies = simulate(only: [], () => tasks.map_index(3, task => {
      if task == 0 { tai.post_reply(id, "welsh", opening + 1h) } else { withdraw(officer(), id) }
    }))

    expect replies[1..].map(reply => reply.status()).sorted() == [200, 409]
    withdrawn = replies.first_where(reply => reply.status() == 200) else panic("one succeeded")
    expect tai.clerk.get("/requests/{id}").body == withdrawn.body

    was_first = withdrawn.json_at("answered_at") != "null"
    expect replies[0].status() == if was_first { 201 } else { 409 }
    expect tai.clerk.get("/requests/{id}/replies").int_at("items.size")
      == if was_first { 1 } else { 0 }
  })
}
