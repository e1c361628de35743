// The limits that several routes share.

// For a route that puts failures to the vote. That takes seconds among 1,000 crowded nodes, and a
// request that was stopped would only be sent again.
pub const cpu_for_votes = 20s
