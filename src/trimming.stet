// Trims one log, or says what a trim would do. A trim has five steps: it takes its turn, scans for
// the expired records, publishes a new start that no reader is below, erases what's below that, and
// gets ready for a full disk.
import file_details
import io
import ./erasing { StepBytes, erase, usual_step_bytes }
import ./expiry { Expired, Policy, find_expired, has_only_leftovers }
import ./holes { FileId, Holes }
import ./links { is_only_name }
import ./progress { finished_end, slow_readers }
import ./records { begins_none, is_record_start, last_record_start }
import ./registry { Name, Reader, ReadersLock, Registry, check_start }

// How long a trim waits for one log's readers' lock, in all.
const max_lock_wait = 30s

pub data Settings {
  policy: Policy,
  allows_no_readers: Bool,
  step_bytes: StepBytes = usual_step_bytes,
}

pub type Refusal = no_readers | readers_locked | has_other_names | live_below_start(start: Size)

pub Refusal is Shown {
  fn text(self) -> LogLine {
    match self {
      :no_readers => "no reader is registered (to trim by age alone, pass --allow-no-readers)"
      :readers_locked => "its readers are locked: gave up after waiting {max_lock_wait}"
      :has_other_names => "the log has another hard link, which would lose the same records"
      :live_below_start(start) => "what's below the first surviving offset, {start}, isn't all expired records: either the log has been replaced, or a trim with other options didn't finish"
    }
  }
}

// Unlike other failures, this one comes after the readers have been told of the new start.
pub data NotErased { start: Size, reason: LogLine }

pub NotErased is Shown {
  fn text(self) -> LogLine {
    "the first surviving offset is now {@start}, but erasing below it didn't finish: {@reason}"
  }
}

// What a trim is to do, and why it goes no further.
pub data Plan { old_start: Size, start: Size, expired: Expired, slow_readers: List<Reader> }

pub data Outcome { plan: Plan, freed_bytes: Int }

// The claims say what each step relies on, and the steps follow them.
pub fn trim(logs: io.Folder, name: Name, settings: Settings) -> Outcome {
  // Nothing is erased until a start at or past it has been published.
  claim before Holes.punch(_, end) {
    last Registry.publish(_, start, _, _) returned _ and end <= start
  }

  // The start never moves back, or past a reader.
  claim before Registry.publish(_, start, _, _) {
    (last Registry.start returned old_start and old_start <= start)
      and (last Registry.readers returned readers
        and readers.all(reader => start <= reader.position))
  }

  // Each was read after its lock was last taken. `publish` needs both locks, so they've been held
  // ever since.
  claim before Registry.publish(_, _, _, _) {
    (after Registry.lock_trim returned _ { Registry.start returned _ })
      and (after Registry.lock_readers returned _ { Registry.readers returned _ })
  }

  // All of that is about this log's registry.
  claim before Registry.new(folder, log) { folder.name == logs.name and log == name }

  // It only moves over what the scan passed, to a place that `make_plan` chose.
  claim before Registry.publish(_, start, _, _) {
    last Registry.start returned old_start
      and last find_expired(scanned, from, _, policy) returned expired
      and scanned.name == logs.name_of(name)
      and from == old_start
      and identical(policy, settings.policy)
      and start <= expired.end
      and last make_plan(planned, floor, _, _, chosen_by) returned plan
      and planned.name == scanned.name
      and floor == old_start
      and identical(chosen_by, settings)
      and start == plan.start
  }

  // The hole's steps go by the same records.
  claim before erase(_, _, _, layout, _) { identical(layout, settings.policy.layout) }

  // The start stays where it is unless this account may erase below it.
  claim before Registry.publish(_, _, _, _) { Holes.may_punch returned true }
  claim before Holes.punch(punched, _) { Holes.may_punch(punched) returned true }

  // What the new start relies on has been synced: the log since it was scanned, and each position.
  claim before Registry.publish(_, _, _, _) {
    (after find_expired returned _ {
      any io.File.sync(synced) returned _ { synced.name == logs.name_of(name) }
    })
      and last Registry.readers returned readers
      and last Registry.sync_positions(_, synced_readers) returned _
      and synced_readers == readers
  }

  // The log has been compared with its fingerprint, and it's the file that's punched.
  claim before Registry.publish(_, _, _, _) {
    last Registry.start returned old_start
      and any Registry.check_fingerprint(_, log, start) returned _ {
        log.name == logs.name_of(name) and start == old_start
      }
  }

  claim before Holes.punch(punched, _) {
    any identify(_, _, log) returned id { log.name == logs.name_of(name) and id == punched }
  }

  claim if succeeds { result.freed_bytes >= 0 }

  // Outside the registry, a hole is the only change that it makes.
  claim never uses files except [
    files.read,
    io.File.sync,
    Holes.first_stored,
    Holes.stored_bytes,
    Holes.may_punch,
    Holes.punch,
    Registry.make_folders,
    Registry.create_missing_files,
    Registry.lock_trim,
    Registry.lock_readers,
    Registry.renew_fingerprint_if_weak,
    Registry.renew_fingerprint,
    Registry.sync_positions,
    Registry.publish,
  ]

  // 1. Take this log's turn. Only `Holes` opens the log for writing, since in a sticky folder `io`
  // wouldn't let root do that.
  file = logs.open(name)
  id = identify(logs, name, file)
  if not Holes.may_punch(id) { fail file.error(:denied) }

  registry = Registry.new(logs, name)
  registry.make_folders()
  turn = registry.lock_trim()
  var wait_left = max_lock_wait
  registry.create_missing_files(file, wait_for_readers(registry, edit wait_left))

  // 2. Scan. That may take minutes, so the readers aren't locked out yet.
  old_start = registry.start(file)
  expired = scan(file, id, old_start, settings.policy)
  file.sync()  // Otherwise a power cut could shorten the log, and put new records below the start.

  // 3. Choose the new start and publish it, while no reader can join or move back.
  lock = wait_for_readers(registry, edit wait_left)
  registry.check_fingerprint(file, old_start)
  registry.renew_fingerprint_if_weak(file, old_start, lock)  // Even if the plan is then refused.
  readers = registry.readers(lock)
  plan = make_plan(file, old_start, expired, readers, settings)
  registry.sync_positions(readers)
  registry.renew_fingerprint(file, plan.start, lock)
  registry.publish(plan.start, turn, lock)
  _ = take lock

  // 4. Erase.
  freed_bytes = erase(file, id, plan.start, settings.policy.layout, settings.step_bytes) catch e {
    fail NotErased { start: plan.start, reason: "{e}" }
  }

  // 5. Get ready for the next trim, which may find the disk full.
  restore_spare(registry, file, edit wait_left)

  Outcome { plan, freed_bytes }
}

// A full disk may have had no room for a spare file, or a start may have used it up, and the hole
// has just made room. If the readers stay locked, the next trim makes the spare.
fn restore_spare(registry: Registry, file: io.File, edit wait_left: Duration) {
  if registry.has_spare() { return }
  registry.make_folders()
  lock = wait_for_readers(registry, edit wait_left) catch Refusal.readers_locked { return }
  registry.create_missing_files(file, lock)
}

// Takes the readers' lock, and takes the time that it waited off `wait_left`.
fn wait_for_readers(registry: Registry, edit wait_left: Duration) -> ReadersLock {
  deadline = Clock.monotonic() + wait_left
  loop {
    // After a second, `io` would try less often, and lose to readers that keep saving.
    attempt = registry.lock_readers(min(wait_left, 1s)) catch io.Error { reason: :busy, .. } {
      none
    }

    wait_left = max(deadline - Clock.monotonic(), 0s)
    if take attempt is some(lock) { return lock }
    if wait_left == 0s { fail Refusal.readers_locked }
  }
}

// Returns what `trim` would do, with an estimate of the space. It takes no lock, which would keep a
// trim out, so it fails if one overlaps it.
pub fn dry_run(logs: io.Folder, name: Name, settings: Settings) -> Outcome {
  claim never uses files except [
    files.read,
    Holes.first_stored,
    Holes.stored_bytes,
    Holes.is_marked,
  ]
  claim Holes.punch never called

  // The start was still the same after the scan, so no trim can have erased what that read.
  claim if succeeds {
    after find_expired(_, from, _, _) returned _ {
      any Registry.start returned start { start == from }
    }
  }

  file = logs.open(name)
  id = identify(logs, name, file)
  registry = Registry.new(logs, name)
  old_start = registry.start(file)
  registry.check_undisturbed(file, old_start)

  outcome = plan_and_estimate(file, id, registry, old_start, settings) catch e {
    registry.check_undisturbed(file, old_start)  // A trim's hole can look like damage.
    fail e
  }

  registry.check_undisturbed(file, old_start)
  outcome
}

// Follows a trim's steps as far as its plan, and counts the blocks that are stored below the new
// start. The answer only holds if no trim ran meanwhile, which `dry_run` checks.
fn plan_and_estimate(
  file: io.File,
  id: FileId,
  registry: Registry,
  old_start: Size,
  settings: Settings,
) -> Outcome {
  expired = scan(file, id, old_start, settings.policy)
  registry.check_fingerprint(file, old_start)
  readers = registry.readers_without_lock()
  plan = make_plan(file, old_start, expired, readers, settings)

  block_size = file_details.metadata_of(file).block_size
  Outcome { plan, freed_bytes: Holes.stored_bytes(id, plan.start - plan.start % block_size) }
}

fn identify(logs: io.Folder, name: Name, file: io.File) -> FileId {
  if not is_only_name(logs, name, file) { fail Refusal.has_other_names }
  FileId.of_file(file)
}

// Checks that `start` fits this log, and finds the expired records that follow it.
fn scan(file: io.File, id: FileId, start: Size, policy: Policy) -> Expired {
  size = file.size()
  check_start(start, size)
  if not has_only_leftovers(file, Holes.first_stored(id, start), start, policy) {
    fail Refusal.live_below_start(start)
  }

  find_expired(file, start, size, policy)
}

fn make_plan(
  file: io.File,
  old_start: Size,
  expired: Expired,
  readers: [Reader],
  settings: Settings,
) -> Plan {
  require old_start <= expired.end
  claim if succeeds { old_start <= result.start <= expired.end }
  claim if succeeds {
    every reader in readers { result.start <= reader.position }
  }

  // The new start is where a record begins, and no finished record is left after it.
  claim every contents: List<u8> {
    if succeeds and io.holds(file.name, contents) {
      is_record_start(contents, old_start, result.start, settings.policy.layout)
        and begins_none(
          contents,
          result.start,
          finished_end(expired.end, readers),
          settings.policy.layout,
        )
    }
  }

  // The readers may be still to come, or be registered under a name that the log once had.
  if readers.is_empty() and not settings.allows_no_readers { fail Refusal.no_readers }
  size = file.size()  // A reader may have read what was appended during the scan.
  for reader in readers { reader.check_inside(old_start, size) }

  finished = finished_end(expired.end, readers)
  start = last_record_start(file, old_start, finished, size, settings.policy.layout) else old_start
  Plan { old_start, start, expired, slow_readers: slow_readers(expired.end, readers) }
}
