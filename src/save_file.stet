// The file that a game is saved in. It has a mark, the game's record, and a checksum of both.
import bytes
import crc
import io
import system { FsError }
import ./playthrough { Record }

const mark = "Our Word for Towel, saved game\n"
const checksum_size = 8

pub type Problem = not_a_game | unreadable(FsError) | unwritable(FsError) | taken_over

pub Problem is Shown {
  fn text(self) -> LogLine {
    match self {
      :not_a_game => "it isn't a saved game, or it has been cut short or damaged"
      :unreadable(reason) => "it can't be read: {reason}"
      :unwritable(reason) => "saving failed: {reason}"
      :taken_over => "saving failed: another sitting or program has changed it"
    }
  }
}

pub type SaveFile {
  path: Path,
  pub readonly record: Record?,  // what this sitting last read or wrote
}

pub fn SaveFile.open(path: Path) -> SaveFile { SaveFile { path, record: read(path) } }

// Returns once the file has all of the record's lines.
pub fn SaveFile.keep(edit self, record: Record) {
  claim if succeeds {
    @record == record and (old @record == record or io.update returned _)
  }

  // A goodbye has nothing to add, and another sitting may have played on from here.
  if @record == record and read(@path) is some(found) and carries_on(found, record) { return }

  io.update(@path, found => {
    // Nothing is saved over but the game that this sitting last read or wrote.
    claim if succeeds and found is some(contents) {
      @record is some(last) and contents.starts_with(mark) and decode(contents) == last
    }

    if found is some(contents) and not is_file_of(contents, @record) { fail Problem.taken_over }
    encode(record)
  }) catch io.Error(e) {
    fail Problem.unwritable(e.reason)
  }

  @record = record
}

fn carries_on(later: Record, earlier: Record) -> Bool {
  later.seed == earlier.seed and later.lines.strip_prefix(earlier.lines) is not none
}

fn is_file_of(contents: [u8], record: Record?) -> Bool {
  record is not none and decode(contents) == record
}

// Returns none if there's no such file.
fn read(path: Path) -> Record? {
  contents = try (read_if_marked(path) catch io.Error(e) { fail Problem.unreadable(e.reason) })
  decode(contents) else fail Problem.not_a_game
}

// Something else is refused unread, since it may be a pipe, or too large to hold.
fn read_if_marked(path: Path) -> List<u8>? {
  stat = try io.stat(path)
  if stat.kind != :file { fail Problem.not_a_game }
  file = io.open(path)
  if file.read_exact(0, mark.size) != mark.bytes { fail Problem.not_a_game }
  file.read_all()
}

fn encode(record: Record) -> List<u8> {
  body = concat([mark, bytes.encode(record)])
  concat([body, crc.crc64(0, body).le_bytes()])
}

fn decode(contents: [u8]) -> Record? {
  body_size = contents.size - checksum_size
  checksum = try contents.le64(body_size)
  body = contents[..body_size]
  if crc.crc64(0, body) != checksum { return none }
  bytes.try_decode<Record>(try body.strip_prefix(mark))
}

pub proof fn a_record_is_read_back(record: Record) { claim decode(encode(record)) == record }
