// The tables, and the rules that the database keeps whichever program writes to it.
import server/db
import server/db_rules
import server/idempotency_sql

pub type Migrations {}

// At startup the server runs any of these that it hasn't run before. To change a table, add a step
// at the end, and never edit one that has run.
pub Migrations is db.Schema {
  steps = [
    db.app_id("b074a4ddc3b8ae6a"),
    idempotency_sql.create_table,
    db.step(
      "create_account",
      """
        create table account (
          id bigserial primary key,
          name text not null,
          role text not null,
          token_hash bytea unique);
        insert into account (name, role) values ('admin', 'officer')
        """,
    ),
    db.step(
      "create_department",
      """
        create table department (
          id bigserial primary key,
          name text not null,
          name_key text not null unique)
        """,
    ),
    db.step(
      "create_service",
      """
        create table service (
          id bigserial primary key,
          department_id bigint not null references department,
          name text not null,
          name_key text not null,
          unique (department_id, name_key),
          unique (department_id, id))
        """,
    ),
    db.step(
      "add_account_department",
      """
        alter table account
          add column department_id bigint references department,
          add constraint clerks_have_departments
            check ((role = 'clerk') = (department_id is not null))
        """,
    ),
    db.step(
      "create_request",
      """
        create table request (
          id bigserial primary key,
          department_id bigint not null,
          reference text not null,
          service_id bigint not null,
          channel text not null,
          language text not null check (language in ('welsh', 'english')),
          received_at timestamptz not null,
          foreign key (department_id, service_id) references service (department_id, id));
        create unique index logged_once on request (reference, department_id);
        create index request_by_department on request (department_id, id)
        """,
    ),
    db.step(
      "create_reply",
      """
        alter table request add column answered_at timestamptz;
        create table reply (
          id bigserial primary key,
          request_id bigint not null references request,
          language text not null check (language in ('welsh', 'english', 'bilingual')),
          sent_at timestamptz not null);
        create index reply_by_request on reply (request_id, id)
        """,
    ),
    db_rules.always(
      "clock_stops_in_own_language",
      "request",
      """
        answered_at is not distinct from (
          select min(reply.sent_at) from reply
          where reply.request_id = request.id and reply.language in (request.language, 'bilingual'))
        """,
    ),
    db_rules.on_insert(
      "reply_follows_request",
      "reply",
      "new.sent_at >= (select request.received_at from request where request.id = new.request_id)",
    ),
    db.step(
      "add_withdrawals",
      """
        alter table request
          add column withdrawn_at timestamptz,
          add column withdrawn_by bigint references account,
          add column withdrawn_because text,
          add constraint withdrawals_are_explained
            check (num_nulls(withdrawn_at, withdrawn_by, withdrawn_because) in (0, 3));
        drop index logged_once;
        create unique index logged_once on request (reference, department_id)
          where withdrawn_at is null;
        create index request_by_reference on request (reference)
        """,
    ),
    db_rules.on_update(
      "request_is_final",
      "request",
      """
        old.withdrawn_at is null
          and (new.department_id, new.reference, new.service_id, new.channel, new.language, new.received_at)
            = (old.department_id, old.reference, old.service_id, old.channel, old.language, old.received_at)
        """,
    ),
    db_rules.on_delete("request_is_kept", "request", "false"),
    db_rules.on_update("reply_is_final", "reply", "false"),
    db_rules.on_delete("reply_is_kept", "reply", "false"),
    db.step("index_received_at", "create index request_by_time on request (received_at)"),
    db_rules.on_update("request_keeps_its_id", "request", "new.id = old.id"),
    db.step(
      "create_target",
      """
        create table target (
          id bigserial primary key,
          channel text not null,
          first_day date not null,
          service_id bigint references service,
          seconds integer,
          working_days integer,
          set_by bigint not null references account,
          set_at timestamptz not null,
          constraint targets_have_one_limit check (num_nulls(seconds, working_days) = 1))
        """,
    ),
    db_rules.on_update("target_is_final", "target", "false"),
    db_rules.on_delete("target_is_kept", "target", "false"),
    db.step("index_targets", "create index target_by_service on target (service_id, channel)"),
    // This can't be unique, since earlier builds logged some references in two spellings.
    db.step(
      "index_spellings",
      """
        create index concurrently if not exists request_by_spelling
          on request (normalize(reference), department_id)
        """,
    ),
    // Postgres needs figures for the new index. But on a new log they'd have it plan for no rows.
    db.step(
      "analyze_spellings",
      "do $$ begin if (select count(*) from request) > 1000 then analyze request; end if; end $$",
    ),
    db.step("drop_index_references", "drop index concurrently if exists request_by_reference"),
    // A request has a row here once it's been joined to another.
    db.step(
      "create_joined",
      """
        create table joined (
          request_id bigint primary key references request,
          matter_id bigint not null);
        create index joined_by_matter on joined (matter_id)
        """,
    ),
  ]
}
