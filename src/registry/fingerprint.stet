// When a log is compared with its saved fingerprint, and when that's renewed. A `check_` function
// only reads, and a `renew_` one may write. ../fingerprints.stet says what a fingerprint is.
part of registry

// Fails if `log` isn't the one that the offsets are in. With no fingerprint, any log passes.
pub fn Registry.check_fingerprint(self, log: io.File, start: Size) {
  claim if succeeds {
    @was_missing(@fingerprint_path()) or Fingerprint.matches returned true
  }

  if @fingerprint() is some(known) and not known.matches(log, start) {
    fail Problem.replaced(@logs.name_of(@folder_path()), @logs.name_of(@fingerprint_path()))
  }
}

// Saves a new fingerprint only if there's none or it's weak. The log has to have been checked.
pub fn Registry.renew_fingerprint_if_weak(self, log: io.File, start: Size, lock: ReadersLock) {
  if @fingerprint()?.is_weak(log, start) else true { @renew_fingerprint(log, start, lock) }
}

// Saves a new fingerprint. The log has to have been checked, so the old one still fits it, and
// stays if there's nothing left to sample, or no room on the disk.
pub fn Registry.renew_fingerprint(self, log: io.File, start: Size, lock: ReadersLock) {
  claim before Registry.save(_, path, _, _) { path == @fingerprint_path() }

  fresh = Fingerprint.of_log(log, start)
  if @fingerprint() is some(known) and (fresh == known or fresh.is_empty()) { return }
  log.sync()  // Otherwise a power cut could take the sample, and the log would pass for another.
  @save(@fingerprint_path(), json.encode(fresh), lock) catch io.Error { reason: :full, .. } {}
}

fn Registry.fingerprint(self) -> Fingerprint? {
  path = @fingerprint_path()
  damaged = Problem.not_a_fingerprint(@logs.name_of(path))
  contents = try @read_file(path, damaged)
  json.decode_saved<Fingerprint>(contents) catch _ { fail damaged }
}
