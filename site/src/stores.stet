// Everything that the browser stores for this page, and the key that it's under. Players have data
// under these keys, so none may change.
//
// There are two stores. localStorage is read at once, so it's what the page opens on. But the
// browser can take a minute to write it to disk, and loses that minute if it's killed. IndexedDB is
// safe as soon as it's written, but reading it takes a moment. So what a crash mustn't undo is in
// both, and recovery.stet puts localStorage right from IndexedDB just after the page opens.

// In localStorage, which is Stet's `Storage.get`, `Storage.set` and slots:

// Each night's best stars and its mark (progress.stet).
pub const progress_key = "progress"

// The one night that's in play (keeper.stet).
pub const night_key = "night"

// How many kept nights have been thrown away (keeper.stet).
pub const thrown_away_key = "thrown_away"

// Whether the sound is off (speaker.stet).
pub const muted_key = "muted"

// In IndexedDB, which is Stet's `Storage.get_file`, `Storage.set_file` and `Storage.files`:

// Each win is under this prefix, as in "wins/kettle-3-true" (backups.stet).
pub const win_backup_prefix = "wins/"

// The same count as in localStorage (backups.stet). If this one is ahead, a crash has brought back
// a night that was over or given up.
pub const thrown_away_backup_key = "thrown_away"
