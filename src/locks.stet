// Locks are folders, since a user who may only read one can lock it, whichever team made it.
import io

// With the slash, `io.lock` fails if the folder is missing, and doesn't make a file in its place.
pub fn lock_path(folder: Path) -> Path { "{folder}/" }

// Returns none if someone else has the lock. It fails if the folder is missing.
pub fn try_lock(folder: Path) -> io.Lock? {
  io.lock(lock_path(folder), wait: 0s) catch io.Error { reason: :busy, .. } { none }
}

pub fn make_and_try_lock(folder: Path) -> io.Lock? {
  // Making one syncs the disk, even if it's there already.
  if not io.exists(folder) { io.make_folders(folder) }
  try_lock(folder)
}
