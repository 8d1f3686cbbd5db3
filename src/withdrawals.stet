// Withdrawing a request is how a mistake is mended.
import error
import json { Json }
import unicode
import server/db { Tx }
import server/http
import server/verbs { Verbs }
import ./access { Login, Officer }
import ./logged { find_not_withdrawn }
import ./requests { Request }

pub fn add_routes(edit router: http.Router<Login>) {
  router.change("POST /requests/:id/withdrawal", withdraw)
}

type Reason = Text
  where not unicode.trim(it).is_empty() and it.char_count() <= 1000,
    "must have 1 to 1000 characters"

data Withdrawal is Json { reason: Reason }

// The request stays in the log, and its reference is free to be logged again.
fn withdraw(officer: Officer, edit tx: Tx, id: Int, withdrawal: Withdrawal) -> Request {
  rows = access.requests_to_withdraw(officer)
  _ = error.found(find_not_withdrawn(edit tx, rows.read_only(), id))
  account_id = officer.account_id()
  tx.must_change("""
    update {rows}
    set withdrawn_at = now(), withdrawn_by = {account_id}, withdrawn_because = {withdrawal.reason}
    where id = {id}
    """)
  requests.find(edit tx, rows.read_only(), id)
}
