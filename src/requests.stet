// What several routes share in taking a request: more time, and refusals that name a field.
import error
import server/http
import ./permit { Permit }

// For the routes that predict noise. The largest site's fixes take about 30 s, if every barrier is
// in the way of every machine.
pub const slow = http.Options { max_body: 2_000_000, time_limit: 120s }

// A 400, with the input that's at fault.
pub fn blame(field: Str, take reason: error.Sentence) -> error.Error {
  error.with_field(error.bad_request(reason), field)
}

// Fails with 400, which blames `field`, unless the permit has this machine.
pub fn check_machine(permit: Permit, machine: Str, field: Str) {
  _ = error.check_field(field, permit.machine(machine), "isn't one of the permit's machines")
}
