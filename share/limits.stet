// The limits that both the server and the page's forms hold to.

pub const max_shares = 1_000_000
pub const max_owners = 50
