import cli
import error
import file_trees
import io
import parallel
import ./borrower { Borrower }
import ./card
import ./clock { Tick }
import ./crowd
import ./day { Day }
import ./dossier
import ./lore
import ./minutes

type Stride = Int where it >= 1, "must be at least 1"
type Width = Int where 16 <= it <= 7680

// An applicant, as the command line names them.
data Applicant { number: crowd.Number }

Applicant is Shown {
  fn text(self) -> Text { "{@number}" }
}

Applicant is FromText {
  misfit = "must be an applicant's number from 1 to 270"

  fn read(text: Str) -> Applicant? {
    Applicant { number: try crowd.Number.of(try text.parse_digits(10)) }
  }
}

// A borrower, as the command line names them.
data Who { number: Borrower }

Who is Shown {
  fn text(self) -> Text {
    if @number == lore.goats { "goats" } else { "{@number}" }
  }
}

Who is FromText {
  misfit = "must be goats, or an applicant's number from 1 to 270"

  fn read(text: Str) -> Who? {
    if text == "goats" { return Who { number: lore.goats } }
    Who { number: try Applicant.read(text)?.number }
  }
}

// Three goats in a raincoat apply for a mortgage. Saves their day as PPM frames, and prints its
// minutes. A day runs from tick 0 to tick 1120.
data Options {
  seed: u64 = 3,        // which day to play
  out: cli.File?,       // the folder for the frames (default: frames)
  stride: Stride = 10,  // ticks from one frame to the next
  tick: Tick?,          // stop at this tick, and save only its frame
  width: Width = 1600,  // the width of a frame in pixels
  follow: Who?,         // follow goats, or applicant 1 to 270, in close-up, and print their file
  bold: Applicant?,     // make applicant 1 to 270 look ten times as confident, all day
  no_frames: Bool,      // only print the minutes
}

Options is cli.Cli {
  out as "--out FOLDER", stride as "--every N", follow as "--follow WHO", bold as "--bold N"
}

fn Options.followed(self) -> Borrower? { @follow?.number }

// The still, the film and the minutes all come from here, so they're all of the same day.
fn Options.day_until(self, tick: Tick) -> Day {
  claim result.seed == @seed and result.bold == @bold?.number and result.tick == tick

  Day.until(@seed, tick, @bold?.number)
}

// How many frames are drawn side by side, and so held in memory at once.
const batch_size = 8

// Returns the ticks that get a frame. A film always has both the opening and the end.
fn ticks_to_draw(stride: Stride) -> List<Int> {
  List.filled_by((clock.last - 1) / stride + 1, i => i * stride) + [clock.last]
}

fn frame_name(number: Int) -> Text { "frame-{number.zero_pad(4)}.ppm" }

fn is_frame_name(name: Str) -> Bool {
  digits = name.strip_prefix("frame-")?.strip_suffix(".ppm") else return false
  digits.size == 4 and digits.bytes.all(digit => digit.is_digit())
}

// A film that's killed can leave one of these. A still's isn't one, since it may be running now.
fn is_half_saved_frame(name: Str) -> Bool {
  name.starts_with(".frame-") and file_trees.is_unfinished(name)
}

fn remove_film(folder: io.Folder) {
  for name in folder.list_names() {
    if is_frame_name(name) or is_half_saved_frame(name) { folder.remove(name, durable: false) }
  }
}

fn save_still(options: Options, folder: Path, tick: Tick) {
  picture = card.frame(card.blank(options.width), options.day_until(tick), options.followed())
  io.save("{folder}/tick-{tick.zero_pad(4)}.ppm", picture.ppm(), durable: false)
}

fn save_film(options: Options, path: Path) {
  // The film keeps to the folder that it has locked, even if the name comes to mean another.
  folder = io.Folder.open_to_edit(path)
  _lock = folder.lock(0s) catch io.Error { reason: :busy, .. } {
    fail error.other("{folder.name}: the folder is in use by another film")
  }

  // The old film goes first, so that a run that's cut short doesn't play on into another day.
  remove_film(folder)

  (blank, followed) = (card.blank(options.width), options.followed())
  var day = options.day_until(0), saved = 0
  for batch in ticks_to_draw(options.stride).chunks(batch_size) {
    moments = batch.map(tick => {
      while day.tick < tick { day.advance() }
      copy day
    })

    for picture in parallel.map(moments, moment => card.frame(blank, moment, followed).ppm()) {
      folder.save(frame_name(saved), picture, durable: false)
      saved += 1
    }
  }
}

fn save_pictures(options: Options) {
  folder: Path = options.out?.path() else "frames"
  io.make_folders(folder)
  if options.tick is some(tick) {
    save_still(options, folder, tick)
  } else {
    save_film(options, folder)
  }
}

fn main() -> u8 {
  options = cli.read<Options>("borrowers") catch e { return cli.report(e) }
  if not options.no_frames {
    save_pictures(options) catch e { return io.report(1, "borrowers: {e}") }
  }

  day = options.day_until(options.tick else clock.last)
  Console.print(minutes.report(day).trim_end())
  if options.followed() is some(who) { Console.print("\n{dossier.report(day, who).trim_end()}") }

  0
}
