// These run the real main on a terminal that's slow or stalls, and read each frame that it takes.
import sim
import sockets { FakeSignals }
import system { FakeDisk, FakeEnv, FakeLog, FakeStdin, FakeStdout }
import tasks
import unix { FakeTerminal }
import extra/tui
import ./main as program
import ./player { cells, words }
import ./season
import ./season_file

with Env = FakeEnv.new(),
  Fs, Disk, FileInfo, FileControl = FakeDisk.new(),
  Log = FakeLog.new(),
  Signals = FakeSignals.new(),
  Stdin = FakeStdin { input: [], stays_open: true },
  Stdout, Console = FakeStdout.new(),
  Terminal = FakeTerminal.new()

// What the terminal showed, this long after the game was started.
data Sight { time: Duration, screen: Text }

fn Sight.clock(self) -> Text { cells(@screen.lines()[0], 1, 6) }

// It's only right in the night's first hour.
fn Sight.minute(self) -> Int { @clock()[3..].to_int() else panic("it shows no time") }

// Returns what the gauges say of a pot in the lower chamber.
fn Sight.pot(self, slot: Int) -> Text { words(cells(@screen.lines()[19 + slot], 0, 26)) }

type Display { pane: tui.Pane = tui.Pane.new(80, 24, 0), sights: List<Sight> = [] }

shared port Shown = Display { show, seen }

fn Display.show(edit self, time: Duration, output: [u8]) {
  _ = @pane.push(output)
  screen = @pane.frame(0).text()
  if not screen.is_blank() { @sights.push(Sight { time, screen }) }
}

fn Display.seen(self) -> List<Sight> { @sights }

data Stall { from: Duration, length: Duration }

data Wire { started: MonotonicTime, bytes_per_second: Int, stalls: List<Stall> }

Wire is Stdout {
  forward write, flush

  fn write_unbuffered(self, output: [u8], _more_ms: Int) -> Stdout.write_unbuffered {
    now = Clock.monotonic() - @started
    var end = now
    for stall in @stalls {
      if stall.from <= end { end = max(end, stall.from + stall.length) }
    }

    end += 1s * output.size / @bytes_per_second
    if tasks.sleep(end - now) is not :woke { return :canceled }
    Shown.show(end, output)
    :done
  }
}

const quick = 100_000_000

// Plays night 1 in true color, and returns what the terminal had shown when the game was stopped.
fn watch(length: Duration, bytes_per_second: Int, stalls: [Stall] = []) -> List<Sight> {
  run_as_written()
  sim.set_max_delay(0ms)
  Env.vars = Map.of_pairs([("TERM", "xterm-256color"), ("COLORTERM", "truecolor")])
  Env.arguments.extend(["--night", "1"])
  Signals.after(length, :term)
  with Shown = Display {} {
    with Stdout = Wire { started: Clock.monotonic(), bytes_per_second, stalls } {
      _ = program.main()
    }

    Shown.seen()
  }
}

fn last_by(sights: [Sight], time: Duration) -> Sight {
  sights.last_where(sight => sight.time <= time) else panic("nothing had been shown")
}

test "a pause that I press while the terminal is stalled comes in time" {
  Stdin.after(1100ms, " qq1111")
  Stdin.after(5100ms, " ")
  Stdin.after(15100ms, " ")
  sights = watch(21s, quick, [Stall { from: 2100ms, length: 8s }])
  expect last_by(sights, 10s).clock() == "20:01"

  paused = last_by(sights, 14s)
  expect paused.screen.contains("Paused.") and not paused.screen.contains("cracked")
  expect paused.clock() == "20:02"
  expect [16110ms, 17110ms, 20110ms].map(time => last_by(sights, time).clock())
    == ["20:03", "20:04", "20:07"]
}

test "at 7 KB a second, I see every minute and each warning before a pot cracks" {
  set_time_limit(120s)
  Stdin.after(1100ms, " qq1111")
  sights = watch(120s, 7000)
  for minute in 1..=14 {
    sight = sights.first_where(shown => shown.clock() == "20:{minute.zero_pad(2)}")
    expect sight is some(seen)
      and [0, 1, 2].map(slot => seen.pot(slot).ends_with("cracked"))
        == [minute >= 14, minute >= 12, minute >= 13]
      and (minute is not 3..=11 or seen.pot(1).ends_with("too fast! {minute - 2}/10"))
  }
}

test "a stall that's longer than the night doesn't cost a season its night" {
  set_time_limit(120s)
  Env.arguments = ["--season", "s"]
  Stdin.after(1100ms, " ")
  sights = watch(615s, quick, [Stall { from: 2100ms, length: 610s }])
  expect last_by(sights, 612500ms).clock() == "20:02"
  expect last_by(sights, 614500ms).clock() == "20:04"
  expect season_file.load("s") == season.Season.new(1)
}

table Speed | bytes_per_second: Int {
  local     | quick
  broadband | 100_000
  mobile    | 16_000
  modem     | 4000
}

type Tenths = Int where 0 <= it <= 80

table Key  | typed: Str {
  stoke    | "1"
  damper   | "q"
  pause    | " "
  unpaused | "  "
}

test "whatever the terminal does, it's shown each minute in turn, and none goes by too fast" (
  speed: Speed,
  stalls: [(Tenths, Tenths); 2],
  keys: [(Tenths, Key); 3],
) {
  set_time_limit(120s)
  Stdin.after(100ms, " 1")
  for (time, key) in keys.sorted_by(((time, _)) => time) {
    Stdin.after(200ms + 100ms * time, key.typed)
  }

  var firsts = watch(
    12s,
    speed.bytes_per_second,
    stalls
      .sorted_by(((from, _)) => from)
      .map(((from, length)) => Stall { from: 100ms * from, length: 100ms * length }),
  )
  firsts.dedup_by(sight => sight.clock())
  for index in 1..firsts.size {
    (before, after) = (firsts[index - 1], firsts[index])
    expect after.minute() == before.minute() + 1
    expect after.time - before.time >= 700ms
  }
}

test "a quick terminal gets a minute each second, however many keys are pressed" {
  Stdin.after(1100ms, " ")
  for press in 0..200 {
    Stdin.after(1200ms + 50ms * press, if press % 2 == 0 { "q" } else { "a" })
  }

  sights = watch(12s, each(quick, 1_000_000))
  for minute in 1..=10 {
    expect last_by(sights, 1150ms + 1s * minute).minute() == minute
  }
}
