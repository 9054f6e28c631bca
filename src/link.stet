// Knows whether the terminal has taken all that was drawn. term_ui doesn't say, and its timers wait
// only half a second for a terminal that has fallen behind.
import screen_io { ScreenIo }

pub type Backlog { frames: Size = 0 }

pub shared port Link = Backlog { send, note_taken, is_behind }

pub fn Backlog.new() -> Backlog { Backlog {} }

fn Backlog.send(edit self) { @frames += 1 }
fn Backlog.note_taken(edit self) { @frames -= 1 }
fn Backlog.is_behind(self) -> Bool { @frames > 0 }

// Passes everything on to the real screen, and tells the Link about each frame.
pub data Watched {}

pub Watched is ScreenIo {
  forward size, palette, is_full_screen, hold, release, write, read, wait_for_resize, suspend

  fn draw(self, text: Str) -> ScreenIo.draw {
    Link.send()
    outcome = ScreenIo.draw(text)
    Link.note_taken()
    outcome
  }
}
