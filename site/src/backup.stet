// A copy of all that's been played, in a file. A crash can take back the last minute of a slot's
// saves, but a file is on disk in a moment.
//
// A slot in `:unsent` keeps such a copy too. But it doesn't say when it has put the copy back, and
// until then the page would offer breaths and takes that are spent. Nor does it share its text with
// a tab that's still running an older version of the page.
import browser
import json { Json }
import storage
import ./pencil { PencilMarks }
import ./saved { Evening }
import ./slots

const key = "backup"

// The game still has to open in a browser that never answers.
const patience = 10s

// `save_count` is how many saves there had been, which tells whether a crash has taken any back.
// The others are the slots' own JSON, since a long evening is slow to encode a second time.
pub data Backup { save_count: Int, evening: Text, pencil_marks: Text }

pub Backup is Json { is_saved = true }

live save_count = storage.slot("save count", 0, shows_notice: false)

// Copies the slots as they now are. It follows every save.
pub fn update() {
  @save_count.change(it => it += 1)
  write(Backup {
    save_count: @save_count.value,
    evening: Storage.get(:local, slots.evening_key) else "",
    pencil_marks: Storage.get(:local, slots.pencil_key) else "",
  })
}

// A backup that's ahead of the slots has saves that a crash took from them, and this puts those
// back.
pub fn recover() {
  found = await read() else return
  slots.read_again()
  @save_count.read_again()
  if found.save_count <= @save_count.value { return }
  later = json.try_decode<Evening>(found.evening) else return
  if not slots.evening.change(it => it.advance_to(later)) { return }
  if json.try_decode<PencilMarks>(found.pencil_marks) is some(marks) {
    slots.pencil_marks.set(marks)
  }

  @save_count.set(found.save_count)
}

fn read() -> Backup? {
  await race(
    () => await read_file(),
    () => {
      await sleep(patience)
      none
    },
  )
}

fn read_file() -> Backup? {
  :found(file) = await Storage.get_file(key) else return none
  json.try_decode<Backup>(try await Files.read_text(file))
}

// The browser stores a tab's files in the order that it was given them.
action write(latest: Backup) {
  overlap if running

  _ = await Storage.set_file(key, File([json.encode(latest)], key))
}
