// The report and the list of requests use all of a query, or refuse it.
import server/scenarios { anonymous }
import ./helpers {
  add_desk, email_target, ids_listed, officer, refusal, set_target, set_up_answered_and_waiting,
  with_server, withdraw,
}

with scenarios

test "a report whose query is misspelt or left empty is refused" {
  with_server(() => {
    (_, nia) = set_up_answered_and_waiting()
    expect refusal(nia.get("/report?form=2026-11-01")) == "400 form"
    expect refusal(nia.get("/report?department_id=1")) == "400 department_id"
    expect refusal(nia.get("/report?From=2026-11-01")) == "400 From"
    expect refusal(nia.get("/report?from=&to=2026-11-30")) == "400 from"
    expect nia.get("/report?from=2026-11-01").int_at("requests.logged") == 1
    expect nia.get("/report").int_at("requests.logged") == 2
  })
}

test "a list of requests whose query is misspelt or left empty is refused, but for `after=`" {
  with_server(() => {
    (tai, _) = set_up_answered_and_waiting()
    expect refusal(tai.clerk.get("/requests?waiting=true")) == "400 waiting"
    expect refusal(tai.clerk.get("/requests?reference=")) == "400 reference"
    found = tai.clerk.get("/requests?is_waiting=true&limit=5&after=")
    expect found.int_at("items.size") == 1 and found.int_at("items.0.id") == 2
  })
}

test "a caller is refused before their query is, and other routes ignore what they don't take" {
  with_server(() => {
    (tai, nia) = set_up_answered_and_waiting()
    expect tai.clerk.get("/report?form=2026-11-01").status() == 403
    expect anonymous().get("/report?form=2026-11-01").status() == 401
    expect anonymous().get("/requests?waiting=true").status() == 401
    expect anonymous().get("/healthz?x=1").status() == 200
    for path in ["/accounts", "/departments", "/services", "/requests/1", "/requests/1/replies"] {
      expect nia.get("{path}?x=1").status() == 200
    }
  })
}

test "a page has from 1 to 200 requests" {
  with_server(() => {
    for (limit, status) in [(200, 200), (0, 400), (201, 400)] {
      expect officer().get("/requests?limit={limit}").status() == status
    }
  })
}

// A parameter that a route takes, and the ids of the requests that it lets through.
data Parameter { name: Text, value: Text, keeps: List<Int> = [1, 2, 3, 4] }

fn Parameter.pair(self) -> Text { "{@name}={@value}" }

fn log_four_requests() {
  (tai, _) = set_up_answered_and_waiting()
  set_target(email_target)
  _ = tai.post_request("A3", "english", "phone")
  _ = withdraw(officer(), add_desk("Treth").post_request("A2", channel: "phone").int_at("id"))
}

const report_query: List<Parameter> = [
  Parameter { name: "from", value: "2026-11-01", keeps: [2, 3, 4] },
  Parameter { name: "to", value: "2026-11-30", keeps: [1, 2] },
  Parameter { name: "min_requests", value: "3" },
]

const list_query: List<Parameter> = [
  Parameter { name: "department_id", value: "1", keeps: [1, 2, 3] },
  Parameter { name: "service_id", value: "2", keeps: [4] },
  Parameter { name: "reference", value: "A2", keeps: [2, 4] },
  Parameter { name: "channel", value: "email", keeps: [1, 2] },
  Parameter { name: "language", value: "welsh", keeps: [1, 2, 4] },
  Parameter { name: "is_waiting", value: "true", keeps: [2, 3] },
  Parameter { name: "is_withdrawn", value: "false", keeps: [1, 2, 3] },
  Parameter { name: "is_late", value: "false", keeps: [3, 4] },
  Parameter { name: "limit", value: "1" },
]

fn query_of(parameters: [Parameter]) -> Text {
  parameters.map(parameter => parameter.pair()).join("&")
}

fn kept_by(parameters: [Parameter]) -> List<Int> {
  [1, 2, 3, 4].filter(id => parameters.all(parameter => parameter.keeps.has(id)))
}

fn subsets_of(parameters: [Parameter]) -> List<List<Parameter>> {
  var subsets: List<List<Parameter>> = [[]]
  for parameter in parameters {
    subsets.append(subsets.map(subset => subset + [copy parameter]))
  }

  subsets
}

test "a report uses everything that its query asks for" {
  with_server(() => {
    log_four_requests()
    for parameters in subsets_of(report_query) {
      shown = officer().get("/report?{query_of(parameters)}")
      expect shown.int_at("requests.logged") == kept_by(parameters).size
      for parameter in parameters {
        expect shown.json_at(parameter.name).trim_chars("\"") == parameter.value
      }
    }
  })
}

test "a list of requests uses everything that its query asks for" {
  with_server(() => {
    log_four_requests()
    for parameters in subsets_of(list_query) {
      ids = ids_listed(officer(), query_of(parameters))
      limit = if parameters.any(parameter => parameter.name == "limit") { 1 } else { 200 }
      expect ids == kept_by(parameters).first_items(limit)
    }

    next = officer().get("/requests?limit=1").text_at("next")
    expect officer().get("/requests?after={next}").int_at("items.0.id") == 2
  })
}

// The ways to get a parameter wrong, each with the name that it's refused under.
fn Parameter.slips(self) -> List<(Text, Text)> {
  misspelt = [
    @name.upper_ascii(),
    @name[1..] + "x",
    "{@name}s",
    "{@name}[]",
    "?{@name}",
    "{@name} ",
  ]
  var slips = misspelt.map(name => ("{name.percent_encode()}={@value}", copy name))
  for empty in ["{@name}=", copy @name] { slips.push((copy empty, copy @name)) }
  slips
}

test "a query is refused for any one thing that can't be used, wherever in it that is" {
  (path, own, foreign) = each(
    ("/report", report_query, list_query + [Parameter { name: "after", value: "" }]),
    ("/requests", list_query, report_query),
  )
  with_server(() => {
    log_four_requests()
    for parameter in own {
      others = query_of(own.filter(other => other.name != parameter.name))
      for (slip, field) in parameter.slips() {
        for query in [copy slip, "{slip}&{others}", "{others}&{slip}"] {
          expect refusal(officer().get("{path}?{query}")) == "400 {field}"
        }
      }

      expect refusal(officer().get("{path}?{parameter.pair()}&{parameter.pair()}0"))
        == "400 {parameter.name}"
    }

    for parameter in foreign {
      expect refusal(officer().get("{path}?{query_of(own)}&{parameter.pair()}"))
        == "400 {parameter.name}"
    }
  })
}
