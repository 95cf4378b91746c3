// Which texts and samples are ticked, and so are in the collection that's searched.
import json { Json }
import storage
import ./restoring { Restore }
import ./saved_labels

data SetAside { ids: List<Text> = [], restore_id: Text? = none }
SetAside is Json

// Ticks that were saved before the last restore give way to its own.
fn SetAside.after(self, last_restore: Restore?) -> SetAside {
  if last_restore is some(last) and last.id != @restore_id {
    return SetAside { ids: last.set_aside, restore_id: last.id }
  }

  self
}

live saved = storage.slot("set-aside", SetAside {})
live current = @saved.value.after(saved_labels.last_restore)

pub live unticked = @current.ids

// The ticks remember the last restore too, so its texts are found even if the labels are damaged.
pub live restore_id = @current.restore_id

pub fn is_ticked(id: Str) -> Bool { not @unticked.has(id) }

pub fn set(ids: [Text], is_wanted: Bool) {
  last_restore = saved_labels.last_restore
  @saved.change(aside => {
    aside = aside.after(last_restore)
    aside.ids.retain(id => not ids.has(id))
    if not is_wanted { aside.ids.extend(ids) }
  })
}

pub fn read_again() { @saved.read_again() }

pub fn save() { @saved.set(@current) }
