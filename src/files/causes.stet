// Tells why a call on files was denied.
part of main

// A call can be denied by a file's permissions or by package.stet's limits, with the same error.
type FileFailure { error: io.Error, is_refused_by_limits: Bool }

// Makes a call on files, and finds out which of the two it was if that's denied.
fn with_cause<T>(call: fn() -> T fails io.Error) -> T {
  FileInfo.forget_causes()  // An older failure could be taken for this one's cause.
  call() catch error {
    is_refused_by_limits = error.reason is :denied and FileInfo.take_cause(:denied) is none
    fail FileFailure { error, is_refused_by_limits }
  }
}
