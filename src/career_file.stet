// Keeps a career in a file, which other games may have open too.
import file_changes { Snapshot }
import io
import json { Json }
import tasks
import ./career { Career }
import ./hunt { Hunt, Seed }
import ./progress { Progress }

// `revision` changes with each save, so that a change shows even if it has since been undone.
data Contents { revision: u32, progress: Progress }

Contents is Json { is_saved = true }

// The longest career takes under 2 KB. This keeps a file that was named by mistake out of memory.
const max_bytes = 1 << 20

// A game that's suspended in the middle of a save mustn't freeze this one for good.
const longest_wait = 5s

// `seen` is what this game last read or wrote, and `contents` is what that says.
pub type CareerFile { path: Path, seen: Snapshot, contents: Contents, pub readonly career: Career }

pub spec fn CareerFile.progress(self) -> Progress { @contents.progress }

// The file has this hunt just as it stands, and it's the one that the career has reached.
pub spec fn CareerFile.holds(self, current: Hunt) -> Bool {
  @contents.progress.describes(@career, current) and @career.is_at(current)
}

pub data Opened { file: CareerFile, current: Hunt }

pub type Unusable = not_a_career | began_at(Seed)

// Resumes the career in this file, which has to begin at the `chosen` hunt, if there is one.
// Returns none if there's no file.
pub fn resume(path: Path, chosen: Seed?) -> Opened? {
  claim if succeeds and result is some(opened) {
    opened.file.holds(opened.current)
      and opened.file.seen.bytes is some(read)
      and read_file returned read
      and json.decode_saved<Contents>(read) returned opened.file.contents
  }

  claim never uses files except [files.read]

  if not io.exists(path) { return none }
  saved = read_file(path)
  contents = json.decode_saved<Contents>(saved) catch _ { fail Unusable.not_a_career }
  opened = opened_at(path, saved, contents)
  first_hunt = opened.file.career.first_hunt
  if chosen is some(seed) and seed != first_hunt { fail Unusable.began_at(first_hunt) }
  opened
}

// Begins a career in a new file. It fails if there's a file already.
pub fn create(path: Path, first_hunt: Seed) -> Opened {
  claim if succeeds {
    result.file.holds(result.current)
      and result.file.seen.bytes is some(kept)
      and kept == json.encode(result.file.contents).bytes
      and io.save_new(data: kept) returned _
  }

  // Nothing that's already there is written to, and nothing can fail once the file has been made.
  claim never uses files except [io.save_new]
  claim if fails { io.save_new never returned _ }

  progress = Progress { first_hunt, earlier: [], stakes: [], is_unsealed: false }
  contents = Contents { revision: 0, progress }
  saved = json.encode(contents).into_bytes()
  created = opened_at(path, saved, contents)
  io.save_new(path, saved, longest_wait)
  created
}

fn opened_at(path: Path, saved: [u8], contents: Contents) -> Opened {
  (career, current) = contents.progress.replay() else fail Unusable.not_a_career
  file = CareerFile { path, seen: Snapshot { bytes: saved }, contents, career }
  Opened { file, current }
}

fn read_file(path: Path) -> List<u8> {
  // Reading a pipe or a terminal would wait for good.
  if io.stat(path) is some(found) and found.kind != :file {
    fail io.error(path, if found.kind == :folder { :is_folder } else { :not_file })
  }

  io.read(path, max_bytes)
}

pub type Unsaved = failed | moved_on

// Saves the career as it stands, unless the file has changed since this game last read or wrote it.
pub fn CareerFile.save(edit self, take career: Career, current: Hunt) {
  claim if fails { identical(self, old self) }
  claim if succeeds { @career == career and @progress().describes(career, current) }

  // It succeeds only if it has written what it now remembers, or has read that back.
  claim if succeeds {
    @seen.bytes is some(kept)
      and kept == json.encode(@contents).bytes
      and (Snapshot.replace_if_unchanged(data: kept) returned _ or read_file returned kept)
  }

  // It never writes over anything but what this game last saw, or what it's writing.
  claim never uses files except [files.read, Snapshot.replace_if_unchanged]
  claim before Snapshot.replace_if_unchanged(expected, _, written) {
    expected.bytes == (old @seen).bytes or expected.bytes == written
  }

  contents = Contents { revision: @contents.revision +% 1, progress: Progress.of(career, current) }
  saved = json.encode(contents).into_bytes()
  replace_file(@path, @seen, saved) catch e {
    found = read_file(@path) catch _ { fail Unsaved.failed }
    if @seen.bytes == found { fail Unsaved.failed }
    if e.reason is :changed or found != saved { fail Unsaved.moved_on }

    // The error came when the new file was already in place. Another game may have resumed from it
    // and shown a sealed batch, so the change has to stand. This is a second try at syncing it.
    replace_file(@path, Snapshot { bytes: saved }, saved) catch _ {}
  }

  self = CareerFile { path: @path, seen: Snapshot { bytes: saved }, contents, career }
}

fn replace_file(path: Path, seen: Snapshot, saved: [u8]) {
  tasks.limit_waits(longest_wait, () => seen.replace_if_unchanged(path, saved))
}
