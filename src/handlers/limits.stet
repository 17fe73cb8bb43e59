// The limits for requests that need a larger body, or more time, than the server usually allows.
import server/http

// The slowest requests in test/largest.stet come too close to the usual 250 ms, or go over it.
const cpu = 2s

// For a request that may name every piece in the stock.
pub const whole_wall = http.Options { max_body: 2 << 20, cpu }

// For one that has a small body, but works out a job's view.
pub const job_view = http.Options { cpu }

// For one that has a small body, but looks at every round.
pub const all_rounds = http.Options { cpu }
