// What a person is told when a call is refused. These are written out, and not taken from the
// server's code, so that a test notices if one changes.
import calls { ExportCall }
import server/scenarios { TestClient }

// Returns what the person is told, or "" if the call goes through.
pub fn refusal(person: TestClient, call: ExportCall<()>) -> Text {
  person.send(call) catch error { return error.message }
  ""
}

pub const was_removed = "The host has removed you from this game."
pub const hosted_too_many = "You've hosted 200 games today, which is the limit. Try again tomorrow."
pub const forfeited = "You've forfeited this game."
pub const out_of_time = "Your time ran out, so that push is your stand-in's."
pub const too_late_to_guess = "The time for guesses ran out, and you've forfeited this game."
