// The time and memory that a request gets if it has to work through a whole backlog.
import tasks
import server/http

// The work list is needed most when it's longest, as after a month with nothing calibrated.
pub const backlog_request = http.Options { memory: 1 << 30, cpu: 20s }

// This is well below `backlog_request`, so that it's the forecast that's stopped, and not the
// request that's to log the change.
pub const forecast = tasks.Limits { cpu: :total(5s), memory: 256 << 20 }

// A forecast that took longer isn't made again inside a write. Other writers wait for a write, and
// it gets about a second.
pub const forecast_in_write = 250ms
