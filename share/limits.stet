// The bounds that the server enforces and the page's controls keep to.

pub const max_limit = 99
