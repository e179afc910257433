// Refusals of something that was good when a screen showed it.
import calls { CallError }

// A case's name is the refusal's code. `outdated` is for a reroute that the day or another reroute
// has overtaken.
pub type Staleness = not_free | outdated

pub fn refusal(staleness: Staleness, why: Str) -> CallError {
  calls.invalid("{why} Nothing was saved.").with_code(staleness.name)
}

pub fn is_stale(error: CallError) -> Bool { Staleness.all.any(it => error.code == it.name) }
