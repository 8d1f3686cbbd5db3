// Departments and their services.
import server/scenarios { anonymous }
import ./helpers { add_desk, officer, post_department, post_service, refusal, with_server }

with scenarios

test "an officer adds each department once, however its name is typed" {
  with_server(() => {
    expect post_department(anonymous(), "Priffyrdd").status() == 401
    expect post_department(officer(), "Dŵr").text_at("name") == "Dŵr"
    expect post_department(officer(), "DŴR").status() == 409
    for name in ["", " ", "Tai "] { expect post_department(officer(), name).status() == 400 }
  })
}

test "only an officer adds services, and each is in a department once" {
  with_server(() => {
    (tai, _) = (add_desk("Tai"), add_desk("Treth"))
    expect post_department(tai.clerk, "Parciau").status() == 403
    expect post_service(tai.clerk, tai.department_id, "Repairs").status() == 403
    expect post_service(officer(), tai.department_id, "enquiries").status() == 409
    expect post_service(officer(), 99, "Repairs").text_at("field") == "department_id"
    expect tai.clerk.get("/services").int_at("items.size") == 2
    expect tai.clerk.get("/departments").text_at("items.1.name") == "Treth"
  })
}

test "a name has up to 100 characters, and is taken in every spelling" {
  is_service = each(false, true)
  with_server(() => {
    tai = add_desk("Tai")
    for (name, expected) in [
      ("T\u{177}", "201"),
      ("Ty\u{302}", "409 name_taken"),
      ("a".repeat(100), "201"),
      ("a".repeat(101), "400 name"),
    ] {
      reply = if is_service {
        post_service(officer(), tai.department_id, name)
      } else {
        post_department(officer(), name)
      }

      expect (if reply.status() == 201 { "201" } else { refusal(reply) }) == expected
    }
  })
}
