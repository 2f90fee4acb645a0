import cli
import io
import ./borrower { Borrower }
import ./clock { Tick }
import ./crowd
import ./day { Day }
import ./dossier
import ./film
import ./minutes

type Width = Int where 16 <= it <= 7680

// Three goats in a raincoat apply for a mortgage. Saves their day as PPM frames, and prints its
// minutes. A day runs from tick 0 to tick 1120.
data Options {
  seed: u64 = 3,  // which day to play
  out: cli.File?,  // the folder for the frames (default: frames)
  stride: film.Stride = 10,  // ticks from one frame to the next
  tick: Tick?,  // stop at this tick, and save only its frame
  width: Width = 1600,  // the width of a frame in pixels
  follow: Borrower?,  // follow goats, or applicant 1 to 270, in close-up, and print their file
  bold: crowd.Number?,  // make applicant 1 to 270 look ten times as confident, all day
  no_frames: Bool,  // only print the minutes
}

Options is cli.Cli {
  out as "--out FOLDER", stride as "--every N", follow as "--follow WHO", bold as "--bold N"
}

// The still, the film and the minutes all come from here, so they're all of the same day.
fn Options.day_until(self, tick: Tick) -> Day {
  claim result.seed == @seed and result.bold == @bold and result.tick == tick

  Day.until(@seed, tick, @bold)
}

fn save_pictures(options: Options) {
  folder: Path = options.out?.path() else "frames"
  if options.tick is some(tick) {
    film.save_still(folder, options.day_until(tick), options.width, options.follow)
  } else {
    film.save(folder, options.day_until(0), options.stride, options.width, options.follow)
  }
}

fn main() -> u8 {
  options = cli.read<Options>("borrowers") catch e { return cli.report(e) }
  if not options.no_frames {
    save_pictures(options) catch e { return io.report(1, "borrowers: {e}") }
  }

  day = options.day_until(options.tick else clock.last)
  Console.print(minutes.report(day).trim_end())
  if options.follow is some(who) { Console.print("\n{dossier.report(day, who).trim_end()}") }

  0
}
