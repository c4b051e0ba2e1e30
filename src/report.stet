// Words what a trim did, and says whether that counts as a failure.
import printf
import time
import ./expiry { Expired, Policy, Stop }
import ./trimming { Outcome }

pub fn lines(log: Str, outcome: Outcome, is_dry_run: Bool) -> List<Text> {
  (plan, expired) = (outcome.plan, outcome.plan.expired)
  (freed, starts) = if is_dry_run { ("would free about", "would be") } else { ("freed", "is") }
  var all: List<Text> = [
    "{printf.replace_control_chars(log)}: {freed} {amount(outcome.freed_bytes)}",
    "  first surviving offset {starts} {plan.start} (was {plan.old_start})",
    "  expired records end at {expired.end}, {describe(expired.stop)}",
  ]

  for reader in plan.slow_readers {
    name = printf.replace_control_chars(reader.name)
    unread = amount(expired.end - reader.position)
    all.push("  held back by {name} at {reader.position}: {unread} expired but unread")
  }

  all
}

// Returns why a trim that finished has failed all the same, or none if it hasn't. Time won't move a
// record that has no readable time out of the way, so someone has to look at it.
pub fn failure(outcome: Outcome, policy: Policy) -> LogLine? {
  Expired { end, stop } = outcome.plan.expired
  match stop {
    :undated if not policy.drops_undated => "the record at {end} has no readable time"
    :all_undated => {
      field = policy.layout.time_path.join(".")
      "no record from offset {end} on has a readable time (the time field is {field})"
    }
    :undated | :unexpired(_) | :growing | :end_of_log => none
  }
}

fn describe(stop: Stop) -> Text {
  match stop {
    :unexpired(moment) => "before a record from {time.Timestamp.of(moment)}"
    :undated | :all_undated => "before a record whose time can't be read"
    :growing => "before the last record, which may still grow"
    :end_of_log => "after the last whole record"
  }
}

fn amount(bytes: Int) -> Text {
  if bytes < 1024 { return "{bytes} bytes" }
  "{bytes} bytes ({printf.format_size(bytes, :binary)})"
}
