// Each booking's number has an empty folder, so that it isn't used again if the ledger is lost.
import io
import ./store { Store }

fn numbers_folder(locked: Store) -> Path { "{locked.folder}/booking-numbers" }

// Call this before the booking is saved.
pub fn record(locked: Store, number: Int) { io.make_folders("{numbers_folder(locked)}/{number}") }

pub fn highest(locked: Store) -> Int {
  names = io.list_names(numbers_folder(locked)) catch io.Error { reason: :missing, .. } { return 0 }
  names.filter_map(name => name.to_int()).max() else 0
}
