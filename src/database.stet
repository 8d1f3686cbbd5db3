// The tables, and the rules that the database keeps whichever program writes to it.
import server/db
import server/idempotency_sql

pub type Migrations {}

// At startup the server runs any of these that it hasn't run before. To change a table, add a step
// at the end, and never edit one that has run.
pub Migrations is db.Schema {
  steps = [
    db.app_id("b074a4ddc3b8ae6a"),
    idempotency_sql.create_table,
    db.step(
      "create_account",
      """
        create table account (
          id bigserial primary key,
          name text not null,
          role text not null,
          token_hash bytea unique);
        insert into account (name, role) values ('admin', 'officer')
        """,
    ),
    db.step(
      "create_department",
      """
        create table department (
          id bigserial primary key,
          name text not null,
          name_key text not null unique)
        """,
    ),
  ]
}
