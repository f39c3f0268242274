// The service's quotas. README.md lists them for users.
import error

pub const max_projects_per_founder = 1_000
pub const max_people_per_project = 1_000
pub const max_targets_per_project = 1_000
pub const max_runs_per_project = 500
pub const max_restarts_per_run = 10_000

// Each value may land in a different page, and other writers wait while those are saved.
pub const max_values_per_batch = 5_000

// These bound a report's memory and time. Abandoned values count too.
pub const max_values_per_series = 5_000_000
pub const max_series_per_project = 10_000
pub const max_values_per_project = 200_000_000

// Refuses a request that would take a total past its quota.
pub fn check_quota(total: Int, quota: Int, what: Literal) {
  if total > quota {
    fail error.conflict("the limit is {quota} {what}", code: "over_quota")
  }
}
