// The college's limits on enrollment, and how long its approvals take.
import ./catalog { Credits }

// An international student needs this many credits that count, in each spring and fall.
pub const full_time: Credits = 12

// No more than this many online credits count toward full time. All of them count for the degree.
pub const online_cap: Credits = 3

pub const term_limit: Credits = 18
pub const summer_limit: Credits = 4.5
pub const degree_credits: Credits = 120

// The fewest credits that a student with first-term difficulties can be allowed.
pub const half_time: Credits = 6

// Each wait is in calendar days, from sending a request to having its answer.
pub const consent_wait = 3
pub const reduced_load_wait = 10
pub const extension_wait = 21
pub const late_drop_wait = 14
