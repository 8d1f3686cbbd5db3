// Requests that `answered_with` has joined, directly or through others, are one matter. This keeps
// track of them, and overlap.stet allows for them in the margins.
import server/db { Tx }
import ./access { Clerk }
import ./gap { Joined }

fn matter_of(clerk: Clerk, edit tx: Tx, request_id: Int) -> Int? {
  tx.one<Int>("select matter_id from {access.own_joins(clerk)} where request_id = {request_id}")
}

// Makes one matter of two requests, and of all that either was joined to. A matter goes by the id
// of one of its requests.
pub fn join(clerk: Clerk, edit tx: Tx, id: Int, other_id: Int) {
  (own, other) = (matter_of(clerk, edit tx, id), matter_of(clerk, edit tx, other_id))
  matter_id = other else own else other_id
  for (request_id, current) in [(id, own), (other_id, other)] {
    match current {
      none => tx.execute("""
        insert into {access.own_joins(clerk).under_parent(request_id)} (matter_id)
        values ({matter_id}) on conflict (request_id) do nothing
        """)
      some(merged) => if merged != matter_id {
        tx.execute(
          "update {access.own_joins(clerk)} set matter_id = {matter_id} where matter_id = {merged}"
        )
      }
    }
  }
}

// Pairs up two lists that a statement gathered from the same rows.
pub fn paired(matter_ids: [Int], values: [Int]) -> List<Joined> {
  require matter_ids.size == values.size

  List.filled_by(matter_ids.size, i => Joined { matter_id: matter_ids[i], value: values[i] })
}
