// The time and memory for routes that need more than the server's defaults.
import system
import server/http

// For a route that reads every document.
pub const whole_site = http.Options { time_limit: 120s, memory: 1 << 30 }

// For one whose change may touch a choice for each mention on the site, which can have millions.
pub const every_mention = http.Options { time_limit: 10m, cpu: 60s, memory: system.no_limit }
