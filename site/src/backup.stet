// A copy of all that's been played, in a file. A crash can take back the last minute of a slot's
// saves, but a file is on disk in a moment.
//
// A slot in `:unsent` keeps such a copy too. But it doesn't say when it has put the copy back, and
// until then the page would offer breaths and takes that are spent. Nor does it share its text with
// a tab that's still running an older version of the page.
import browser
import json { Json }

const key = "backup"

// The game still has to open in a browser that never answers.
const patience = 10s

// `save_count` is how many saves there had been, which tells whether a crash has taken any back.
// The others are the slots' own JSON, since a long evening is slow to encode a second time.
pub data Backup { save_count: Int, evening: Text, pencil_marks: Text }

pub Backup is Json { is_saved = true }

pub fn read() -> Backup? {
  await race(
    () => await read_file(),
    () => {
      await sleep(patience)
      none
    },
  )
}

fn read_file() -> Backup? {
  :found(file) = await Storage.get_file(key) else return none
  json.try_decode<Backup>(try await Files.read_text(file))
}

// The browser stores a tab's files in the order that it was given them.
pub action write(latest: Backup) {
  overlap if running

  _ = await Storage.set_file(key, File([json.encode(latest)], key))
}
