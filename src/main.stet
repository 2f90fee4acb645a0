import ./day

fn main() {}
