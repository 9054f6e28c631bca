// The file that keeps a season. Its first line is a heading and a checksum, and the rest is JSON.
import crc
import io
import json
import ./season { Season }

const heading = "Night at the Kiln season "

// A whole season with a full cabinet is under 3,000 bytes.
const max_bytes = 65_536

pub table Problem | message: Str {
  not_a_season    | "it isn't a season"
  damaged         | "it's damaged"
  already_begun   | "that season has begun, so --night can't choose its night"
  overtaken       | "another game has changed it"
}

// Why a file couldn't be used, in words that don't name it.
pub data Failure { reason: Text }

// Does some work on a season's file, and turns either kind of failure into words for the player.
pub fn explained<R>(work: fn() -> R fails Problem | io.Error) -> R {
  work() catch e {
    fail Failure {
      reason: match e {
        Problem(problem) => Text(problem.message)
        io.Error(error) => "{error.reason}"
      },
    }
  }
}

fn first_line(body: [u8]) -> Text { "{heading}{crc.crc32(0, body)}" }

fn encode(so_far: Season) -> List<u8> {
  body = "{json.encode(so_far)}\n"
  "{first_line(body)}\n{body}".into_bytes()
}

fn decode(contents: [u8]) -> Season {
  if not contents.starts_with(heading) { fail Problem.not_a_season }
  (line, some(body)) = contents.cut('\n') else fail Problem.damaged
  if line != first_line(body).bytes { fail Problem.damaged }
  json.decode_saved<Season>(body) catch _ { fail Problem.damaged }
}

// Returns none if there's no such file.
pub fn load(path: Path) -> Season? {
  found = try io.stat(path)
  if found.kind is not :file { fail Problem.not_a_season }  // Reading a pipe might never end.
  decode(io.read(path, max_bytes))
}

// Fails if the file exists.
pub fn create(path: Path, fresh: Season) {
  io.save_new(path, encode(fresh), wait: 1s) catch e {
    // A disk can fail once the file has its name. That failure is the one to report.
    if e.reason is not :exists | :busy {
      discard(path, fresh) catch _ {}
    }

    fail e
  }
}

// Undoes `create`, unless the file has changed since.
pub fn discard(path: Path, fresh: Season) {
  if load(path) == fresh { io.remove(path) }
}

// Replaces nothing but an earlier state of this season, so a second game on the same file can't
// take away a night or a pot.
pub fn save(path: Path, so_far: Season) {
  io.update(path, max_bytes, wait: 1s, had => {
    if had is some(contents) and not so_far.follows_from(decode(contents)) {
      fail Problem.overtaken
    }

    encode(so_far)
  })
}
