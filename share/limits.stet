// The limits that both the server and the page's forms hold to.

pub const max_shares = 1_000_000
pub const max_owners = 50

// The least time that an offer allows for voting, and again for pledging.
pub const shortest_stage = 24h
pub const longest_offer = 24h * 366

// How long a call for payment may allow.
pub const shortest_call = 24h * 7
pub const longest_call = 24h * 90

// The least time for which a default reopens a buyout.
pub const shortest_reopening = 24h * 7
