// The bounds that the server enforces and the page's controls keep to.

pub const max_limit = 99
pub const max_effort = 5
pub const max_moist_days = 60
pub const max_pots = 200

// For one person, on one patio. A tick outlives its pot, so `max_pots` doesn't bound them. This is
// enough to water every pot, replace them all, and water those.
pub const max_ticks_a_day = 2 * max_pots

// Watering and rain can be entered or taken back for this many days, including today.
pub const days_on_record = 14

// Visits and limits can be entered for this many days, including today.
pub const days_to_book = 42

// The warning of pots that will be left dry looks this many days ahead, including today.
pub const days_of_warning = 14

// With no later visit entered, the helper is taken to be back in this many days. The helper's
// screen calls it "a week".
pub const usual_gap = 7
