import ./census
import ./lore

fn main() {}
