// Saves a day's frames in a folder, as a whole film or as one still.
import error
import file_trees
import io
import parallel
import ./borrower { Borrower }
import ./card
import ./clock
import ./day { Day }

// How many ticks there are from one frame to the next.
pub type Stride = Int where it >= 1, "must be at least 1"

// How many frames are drawn side by side, and so held in memory at once.
const batch_size = 8

// Returns the ticks that get a frame. A film always has both the opening and the end.
fn ticks_to_draw(stride: Stride) -> List<Int> {
  List.filled_by((clock.last - 1) / stride + 1, i => i * stride) + [clock.last]
}

fn frame_name(number: Int) -> Text { "frame-{number.zero_pad(4)}.ppm" }

fn is_frame_name(name: Str) -> Bool {
  digits = name.strip_prefix("frame-")?.strip_suffix(".ppm") else return false
  digits.size == 4 and digits.bytes.all(digit => digit.is_digit())
}

// A film that's killed can leave one of these. A still's isn't one, since it may be running now.
fn is_half_saved_frame(name: Str) -> Bool {
  name.starts_with(".frame-") and file_trees.is_unfinished(name)
}

fn remove_film(folder: io.Folder) {
  for name in folder.list_names() {
    if is_frame_name(name) or is_half_saved_frame(name) { folder.remove(name, durable: false) }
  }
}

// Plays a day from its opening to its end, and saves it in place of any film that's in the folder.
pub fn save(path: Path, take day: Day, stride: Stride, width: Size, followed: Borrower?) {
  require day.tick == 0

  io.make_folders(path)

  // The film keeps to the folder that it has locked, even if the name comes to mean another.
  folder = io.Folder.open_to_edit(path)
  _lock = folder.lock(0s) catch io.Error { reason: :busy, .. } {
    fail error.other("{folder.name}: the folder is in use by another film")
  }

  // The old film goes first, so that a run that's cut short doesn't play on into another day.
  remove_film(folder)

  blank = card.blank(width)
  var saved = 0
  for batch in ticks_to_draw(stride).chunks(batch_size) {
    moments = batch.map(tick => {
      while day.tick < tick { day.advance() }
      copy day
    })

    for picture in parallel.map(moments, moment => card.frame(blank, moment, followed).ppm()) {
      folder.save(frame_name(saved), picture, durable: false)
      saved += 1
    }
  }
}

// A still is named for its tick, so it leaves a film alone and needs no lock.
pub fn save_still(folder: Path, day: Day, width: Size, followed: Borrower?) {
  io.make_folders(folder)
  picture = card.frame(card.blank(width), day, followed)
  io.save("{folder}/tick-{day.tick.zero_pad(4)}.ppm", picture.ppm(), durable: false)
}

test "a film has the opening and the end, however far apart its frames are" {
  expect ticks_to_draw(500) == [0, 500, 1000, 1120]
  expect ticks_to_draw(560) == [0, 560, 1120]
  expect ticks_to_draw(Int.max_value()) == [0, 1120]
  expect ticks_to_draw(1).size == 1121
}
