// Which references are allowed, and which are the same.
import random
import sql
import tasks
import unicode
import server/db { Schema }
import server/scenarios
import ../database
import ../model
import ./helpers {
  Desk, add_desk, admin, ids_listed, november, officer, opening, refusal, with_server,
  with_server_on, with_token, withdraw,
}

with scenarios

test "a reference has up to 100 characters, and its case matters" {
  with_server(() => {
    tai = add_desk("Tai")
    for reference in ["A1", "a1", "ŵ".repeat(100)] {
      expect tai.post_request(reference).status() == 201
    }

    for reference in ["", " A1", "ŵ".repeat(101), "A\u{0}1"] {
      expect tai.post_request(reference).status() == 400
    }

    expect tai.clerk.get("/requests?reference=a1").int_at("items.size") == 1
  })
}

test "a reference can't be used again for another service, or in a later year" {
  with_server(() => {
    tai = add_desk("Tai")
    expect tai.post_request("H 1", at: november(2)).status() == 201
    again = tai.add_service("Lettings").post_request("H 1", at: model.at("2027-01-04T09:00:00Z"))
    expect refusal(again) == "409 already_logged"
  })
}

test "each kind of space inside a reference is a different character" {
  with_server(() => {
    tai = add_desk("Tai")
    references = ["H 1", "H\u{a0}1"]
    for reference in references { expect tai.post_request(reference).status() == 201 }
    for index, reference in references {
      expect ids_listed(tai.clerk, "reference={reference.percent_encode()}") == [index + 1]
    }
  })
}

// ## Characters that don't show

test "a reference with a control character, or one that doesn't show, is refused" {
  with_server(() => {
    tai = add_desk("Tai")
    for reference in ["H-1", "h-1"] { expect tai.post_request(reference).status() == 201 }
    for reference in ["\u{feff}H-1", "H-1\u{200b}", "H-\u{ad}1", "H-\n1", "\u{200b}"] {
      expect refusal(tai.post_request(reference)) == "400 reference"
    }
  })
}

// This tries both ends of each of Unicode's runs of such characters, and the blank in Braille.
test "nothing that can't be seen makes a new reference out of one that's logged" {
  var codes: List<Int> = [0x2800]
  for name in ["Cc", "Cf", "Zl", "Zp", "Default_Ignorable_Code_Point"] {
    codes.append(unicode.property_ranges(name) else panic("Unicode has that property"))
  }

  with_server(() => {
    tai = add_desk("Tai")
    for reference in ["H-1", "H 1", "Tŷ/2026 #1", "£5 – “A”"] {
      expect tai.post_request(reference).status() == 201
    }

    for code in codes {
      hidden = Char.of(u32(code)) else panic("it's a character")
      for reference in ["{hidden}H-1", "H-{hidden}1", "H-1{hidden}", "{hidden}"] {
        expect refusal(tai.post_request(reference)) == "400 reference"
      }
    }
  })
}

// ## Spellings

// The same letters, with the circumflex as part of the w and as a character of its own.
const spellings: List<Text> = ["\u{175}-1", "w\u{302}-1"]

test "two Unicode spellings are one reference, for logging and for looking up" {
  with_server(() => {
    tai = add_desk("Tai")
    expect tai.post_request(spellings[0]).status() == 201
    expect refusal(tai.post_request(spellings[1])) == "409 already_logged"
    for spelling in spellings {
      expect ids_listed(tai.clerk, "reference={spelling.percent_encode()}") == [1]
    }
  })
}

// Each row has the ways to spell one letter. The last few only look like one another.
const letters: List<List<Text>> = [
  ["\u{175}", "w\u{302}"],
  ["\u{174}", "W\u{302}"],
  ["\u{1ec7}", "\u{ea}\u{323}", "\u{1eb9}\u{302}", "e\u{302}\u{323}", "e\u{323}\u{302}"],
  ["K", "\u{212a}"],
  ["\u{d55c}", "\u{1112}\u{1161}\u{11ab}"],
  ["w"],
  ["2"],
  ["\u{b2}"],
]

// A reference is a run of one letter, and may be as long as is allowed.
test "however it's spelt, a reference is logged once until it's withdrawn, and is always found" {
  var rng = random.new(each(0..2))
  with_server(() => {
    tai = add_desk("Tai")
    var logged = Map<(Int, Int), List<Int>>(), live = Set<Int>()
    for _ in 0..80 {
      (letter, length) = (rng.below(letters.size), [2, 100][rng.below(2)])
      ways = letters[letter]
      reference = List.filled_by(length, _ => copy ways[rng.below(ways.size)]).join("")
      edit ids = logged.get_or_insert((letter, length), [])
      expect ids_listed(tai.clerk, "reference={reference.percent_encode()}") == ids

      reply = tai.post_request(reference)
      if ids.last() is some(id) and live.has(id) {
        expect refusal(reply) == "409 already_logged"
        expect withdraw(officer(), id).status() == 200
        _ = live.swap_remove(id)
      } else {
        expect reply.text_at("reference") == reference
        ids.push(reply.int_at("id"))
        live.add(reply.int_at("id"))
      }
    }
  })
}

test "a reference that's sent in several spellings at once is logged once" {
  with_server(() => {
    tai = add_desk("Tai")
    statuses = simulate(only: [], () => tasks.map_index(3, task => {
      tai.post_request(letters[2][task]).status()
    }))

    expect statuses.sorted() == [201, 409, 409]
    expect add_desk("Treth").post_request(letters[2][3]).status() == 201
  })
}

// Earlier builds had this many migrations, and took any of these references.
const steps_before_spellings = 21

const old_lookalikes: List<Sql> = [
  "insert into department (name, name_key) values ('Tai', 'tai')",
  "insert into service (department_id, name, name_key) values (1, 'Enquiries', 'enquiries')",
  "insert into account (name, role, department_id) values ('Tai', 'clerk', 1)",
  """
    insert into request (department_id, reference, service_id, channel, language, received_at)
    select 1, reference, 1, 'email', 'welsh', '2026-11-02T09:00:00Z'
    from unnest(array[chr(373) || '-1', 'w' || chr(770) || '-1', 'H-1', chr(65279) || 'H-1'])
      as reference
    """,
]

test "lookalikes that were already logged stay as they are, and aren't logged again" {
  old_steps = database.Migrations.steps[..steps_before_spellings]
  with_server_on(old_steps, old_lookalikes, () => {
    tai = Desk {
      department_id: 1,
      department: "Tai",
      service_id: 1,
      service: "Enquiries",
      account_id: 2,
      clerk: with_token("Tai", admin().post("/accounts/2/token", "").text_at("token")),
    }

    expect officer().get("/report").int_at("requests.logged") == 4
    for index, reference in spellings + ["H-1", "\u{feff}H-1"] {
      expect tai.post_reply(index + 1, "welsh", opening + 1h).text_at("reference") == reference
    }

    expect ids_listed(tai.clerk, "reference={"\u{feff}H-1".percent_encode()}") == [4]
    for id in [1, 2] {
      for spelling in spellings {
        expect refusal(tai.post_request(spelling)) == "409 already_logged"
        expect ids_listed(tai.clerk, "reference={spelling.percent_encode()}") == [1, 2]
      }

      expect withdraw(officer(), id).status() == 200
    }

    expect tai.post_request(spellings[1]).status() == 201
  })
}
