// The limits on a request that may name every piece in the stock.
import server/http

// The slowest such request in test/largest.stet comes too close to the usual limit of 250 ms.
pub const whole_wall = http.Options { max_body: 2 << 20, cpu: 2s }

// The same time, for a request that has a small body but works out a job's view.
pub const job_view = http.Options { cpu: whole_wall.cpu }

// And for one that looks at every round.
pub const all_rounds = http.Options { cpu: whole_wall.cpu }
