// The editor's text in the browser's storage. It's kept apart from the session, so that a text that
// doesn't fit can't stop the cuts from being saved.
import storage

const storage_key = "draft"

live slot = storage.slot<Text>(storage_key, "", area: :session)

// What was in the storage, exactly as it was written.
pub type Backup { stored: Text? }

pub fn load() -> Text { @slot.value }

// Returns false if the text doesn't fit, and the page then says that it couldn't be saved.
pub fn save(text: Text) -> Bool {
  @slot.set(text)
  not @slot.has_failed
}

// Frees the room that the saved text takes.
pub fn take_out() -> Backup {
  backup = Backup { stored: Storage.get(:session, storage_key) }
  @slot.set("")
  backup
}

// Returns false if it no longer fits. This isn't a `save`, which would withdraw the notice that a
// newer text couldn't be saved.
pub fn Backup.put_back(self) -> Bool { Storage.set(:session, storage_key, @stored) }
