import ./census
import ./goats
import ./lore

fn main() {}
