// The inspections that are saved in this browser. Every write goes through the two functions here,
// so that app.stet's claims can name them.
import storage
import ../rules/inspection { Inspection }
import ./desk

live saved = storage.records<Inspection>("inspections", on.outside_change: desk.hear_other_tab())

pub live all = @saved.all
pub live is_loading = @saved.is_loading
pub live unreadable_count = @saved.unreadable.size

pub fn put(id: Str, inspection: Inspection) { @saved.set(id, inspection) }

pub fn remove(id: Str) { @saved.remove(id) }
