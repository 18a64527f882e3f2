// Rows for a scene to start with, which all belong to the admin.
import sql { Sql }
import server/db { Schema }
import /src/database { Migrations }

// The migrations that a database had run before this column was added.
pub fn migrations_before(column: Str) -> List<db.Step> {
  at = Migrations.steps.find_where(step => adds_column(step, column))
    else panic("no migration adds {column}")
  Migrations.steps[..at]
}

fn adds_column(step: db.Step, column: Str) -> Bool {
  step.statement().text_if_constant() is some(text) and text.contains("add column {column} ")
}

// This only has the columns that an interface has always had. Ids are given in order, from 1.
pub fn interface_row(allows_overlap: Bool) -> Sql {
  """
    insert into interface (member_id, name, allows_overlap, request_signal, acknowledge_signal)
    values (1, 'bus', {allows_overlap}, 'req', 'ack')
    """
}

// An accepted trace in interface 1, with one pair, from cycle 0 to 102. Its verdict has no
// `cancelled_count`, like those from before resets were read.
pub fn trace_rows(unanswered_count: Int) -> Sql {
  """
    with added as (
      insert into trace (member_id, interface_id, file_name, verdict)
      select 1, 1, 'old.csv', jsonb_build_object('status', 'accepted', 'pair_count', 1,
        'unanswered_count', {unanswered_count}, 'fastest', pair, 'slowest', pair)
      from jsonb_build_object('request_cycle', 0, 'acknowledge_cycle', 102, 'latency', 102) pair
      returning id)
    insert into trace_pairs (member_id, trace_id, request_cycles, acknowledge_cycles)
      select 1, id, array[0], array[102] from added
    """
}
