import ./lore

fn main() {}
