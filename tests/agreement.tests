import random
import ./checks { check }
import ./drawing { random_batch, random_case }

test "a routine's text does what its formula means, in bounds and as counted" (seed: u64) {
  set_time_limit(120s)
  var rng = random.new(seed)
  for _ in 0..20 { check(random_case(edit rng), edit rng) }
}

test "so does one with arithmetic and ranges, which is refused only if it leaves a dimension" (
  seed: u64,
) {
  set_time_limit(120s)
  var rng = random.new(seed)
  for _ in 0..20 { check(random_case(edit rng, has_arithmetic: true), edit rng) }
}

test "so does an update in place, which finishes each row before it starts the next" (seed: u64) {
  set_time_limit(120s)
  var rng = random.new(seed)
  for _ in 0..20 { check(random_batch(edit rng), edit rng) }
}
