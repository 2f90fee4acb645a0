import ./census
import ./crowd
import ./goats
import ./lore

fn main() {}
