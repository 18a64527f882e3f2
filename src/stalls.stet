// How long the machine may stall in the middle of a request.

// This is how long any transaction may be idle, and how much CPU time an upload may use. An upload
// has to outlast a stall of 10 s on top of its own work. Postgres takes a stall for an idle
// transaction, and one in a page fault counts as CPU time.
pub const stall_allowance = 20s
