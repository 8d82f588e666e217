// Runs one round of the benchmark with checks switched off, which checks its own answers.
import /bench/switches

fn main() { switches.time(6_000, 1) }
