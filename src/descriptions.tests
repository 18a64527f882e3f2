// An interface with every default, for the tests of other modules to vary.
pub const usual = Description { name: "bus", allows_overlap: false }
