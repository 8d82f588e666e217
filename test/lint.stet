// Runs one round of each benchmark, which checks its own answers.
import /bench/numbers
import /bench/texts
import /bench/variants

data Failed { why: Text }

fn main() {
  variants.time(1) catch e { fail Failed { why: "variants: {e}" } }
  numbers.time(1) catch e { fail Failed { why: "numbers: {e}" } }
  numbers.time_keeping_going(1) catch e { fail Failed { why: "keeping going: {e}" } }
  texts.time(1) catch e { fail Failed { why: "texts: {e}" } }
}
