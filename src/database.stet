// The tables, and the rules that their rows have to keep.
import server/db
import server/db_rules
import server/idempotency_sql
import server/jobs_sql

pub type Migrations {}

// At startup the server runs any of these that it hasn't run before. To change a table, add a step
// at the end, and never edit one that has run.
pub Migrations is db.Schema {
  steps = [
    // Another app has another id, so neither starts on the other's database. Only change it if you
    // copy this project to begin a new app.
    db.app_id("ba54af2ee6e45501"),
    idempotency_sql.create_table,
    jobs_sql.create_calls_table,
    db.step(
      "create_account",
      """
        create table account (
          id bigserial primary key,
          name text not null,
          role text not null,
          token_hash bytea unique);
        insert into account (name, role) values ('admin', 'staff')
        """,
    ),
    db.step(
      "create_interface",
      """
        create table interface (
          id bigserial primary key,
          member_id bigint not null references account,
          name text not null,
          allows_overlap boolean not null,
          request_signal text not null,
          acknowledge_signal text not null,
          unique (member_id, id))
        """,
    ),
    db.step(
      "create_trace",
      """
        create table trace (
          id bigserial primary key,
          member_id bigint not null,
          interface_id bigint not null,
          file_name text not null,
          verdict jsonb not null,
          unique (member_id, id),
          foreign key (member_id, interface_id) references interface (member_id, id)
            on delete cascade);
        create index trace_by_interface on trace (member_id, interface_id, id);
        create table trace_file (
          member_id bigint not null,
          trace_id bigint not null,
          content bytea not null,
          primary key (member_id, trace_id),
          foreign key (member_id, trace_id) references trace (member_id, id) on delete cascade)
        """,
    ),
    // A trace can have millions of pairs, which are only read and written together. So they're
    // arrays in one row, and not a row each.
    db.step(
      "create_trace_pairs",
      """
        create table trace_pairs (
          member_id bigint not null,
          trace_id bigint not null,
          request_cycles bigint[] not null,
          acknowledge_cycles bigint[] not null,
          check (cardinality(request_cycles) = cardinality(acknowledge_cycles)),
          primary key (member_id, trace_id),
          foreign key (member_id, trace_id) references trace (member_id, id) on delete cascade)
        """,
    ),
    db.step(
      "add_clock_signal",
      "alter table interface add column clock_signal text not null default 'clk'",
    ),
    // The bounds are found from the verdicts alone, and their proofs assume that each sums up its
    // trace's pairs. This is `verdicts.summarizes`, in SQL. It's checked once, since an `always`
    // would go through the pairs three times. After that, `pairs_are_final` and
    // `given_verdict_is_final` keep it true. The arrays are read from the table, because those in
    // `new` would be passed as text, which takes seconds.
    db_rules.on_insert(
      "verdict_sums_up_pairs",
      "trace_pairs",
      """
        exists (
          select 1
          from trace, trace_pairs saved, lateral (
            select array_position(array_agg(pair.latency), min(pair.latency)) as fastest,
              array_position(array_agg(pair.latency), max(pair.latency)) as slowest
            from (
              select unnest(saved.acknowledge_cycles) - unnest(saved.request_cycles) as latency
            ) pair
          ) earliest
          where trace.member_id = new.member_id and trace.id = new.trace_id
            and saved.member_id = new.member_id and saved.trace_id = new.trace_id
            and (trace.verdict ->> 'pair_count')::bigint = cardinality(saved.request_cycles)
            and (trace.verdict -> 'fastest' ->> 'request_cycle')::bigint
              is not distinct from saved.request_cycles[earliest.fastest]
            and (trace.verdict -> 'fastest' ->> 'acknowledge_cycle')::bigint
              is not distinct from saved.acknowledge_cycles[earliest.fastest]
            and (trace.verdict -> 'slowest' ->> 'request_cycle')::bigint
              is not distinct from saved.request_cycles[earliest.slowest]
            and (trace.verdict -> 'slowest' ->> 'acknowledge_cycle')::bigint
              is not distinct from saved.acknowledge_cycles[earliest.slowest])
        """,
    ),
    db_rules.on_update("pairs_are_final", "trace_pairs", "false"),
    // This is dropped below, where `given_verdict_is_final` takes its place.
    db_rules.on_update(
      "verdict_is_final",
      "trace",
      "old.verdict ->> 'status' = 'pending' and new.interface_id = old.interface_id",
    ),
    db_rules.always(
      "only_accepted_traces_have_pairs",
      "trace",
      """
        (verdict ->> 'status' = 'accepted') = exists (
          select 1 from trace_pairs
          where trace_pairs.member_id = trace.member_id and trace_pairs.trace_id = trace.id)
        """,
    ),
    // This is dropped below, where `shown_interface_is_final` takes its place.
    db_rules.on_update("interface_is_final", "interface", "false"),
    // An older build would ignore the reset, and the wrong verdicts that it gave would be final.
    db.step(
      "add_reset_signal",
      """
        alter table interface
          add column reset_signal text,
          add column reset_active_low boolean not null default false
        """,
    ).block_rollback(),
    // The same goes for each later column that says how a trace is read.
    db.step(
      "add_polarity",
      """
        alter table interface
          add column request_active_low boolean not null default false,
          add column acknowledge_active_low boolean not null default false
        """,
    ).block_rollback(),
    db.step(
      "add_handshake",
      "alter table interface add column handshake text not null default 'rising'",
    ).block_rollback(),
    db.step(
      "add_ready_signals",
      """
        alter table interface
          add column request_ready_signal text,
          add column acknowledge_ready_signal text
        """,
    ).block_rollback(),
    // It's false if the trace's requests are known not to overlap before any other break, so that
    // its verdict doesn't depend on `allows_overlap`.
    db.step(
      "add_may_overlap",
      "alter table trace add column may_overlap boolean not null default true",
    ),
    // A trace may now move, though not in the update that gives its verdict. An older build would
    // save a verdict from the interface that a pending trace had left.
    db_rules.on_update(
      "given_verdict_is_final",
      "trace",
      """
        new.verdict = old.verdict
          or (old.verdict ->> 'status' = 'pending' and new.interface_id = old.interface_id)
        """,
    ).block_rollback(),
    db_rules.drop("verdict_is_final"),
    // The files of earlier traces are gone. Their pairs only show every overlap if each request has
    // one. Under valid/ready, no request is made while another waits.
    db.step(
      "fill_may_overlap",
      """
        update trace set may_overlap = false
        from interface
        where interface.id = trace.interface_id and verdict ->> 'status' in ('accepted', 'rejected')
          and case
            when not allows_overlap or handshake = 'valid_ready'
              then verdict ->> 'reason' is distinct from 'overlapping_request'
            when verdict ->> 'unanswered_count' = '0'
              and coalesce(verdict ->> 'cancelled_count', '0') = '0'
              then not exists (
                select 1
                from trace_pairs saved, lateral (
                  select unnest(saved.acknowledge_cycles) as acknowledge,
                    unnest(saved.request_cycles[2:]) as next_request
                ) pair
                where saved.member_id = trace.member_id and saved.trace_id = trace.id
                  and pair.next_request < pair.acknowledge)
          end
        """,
    ),
    // A deleted interface is hidden until its rows have been removed. An older build would show it.
    db.step(
      "add_is_deleted",
      "alter table interface add column is_deleted boolean not null default false",
    ).block_rollback(),
    // The only update is the one that hides it for good, so no other change is ever seen.
    db_rules.on_update(
      "shown_interface_is_final",
      "interface",
      "new.is_deleted and not old.is_deleted",
    ),
    db_rules.drop("interface_is_final"),
  ]
}
