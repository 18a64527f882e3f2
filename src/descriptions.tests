// An interface with every default, for the tests of other modules to vary.
pub const usual = Description { name: "bus", allows_overlap: false }

pub fn with_names(
  request: Str = "req",
  acknowledge: Str = "ack",
  clock: Str = "clk",
) -> Description {
  Description {
    ..usual,
    clock_signal: clock,
    request_signal: request,
    acknowledge_signal: acknowledge,
  }
}

pub fn with_reset(signal: Str = "rst", is_active_low: Bool = false) -> Description {
  Description { ..usual, reset_signal: signal, reset_active_low: is_active_low }
}
