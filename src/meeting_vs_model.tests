// Runs whole meetings beside the plain model, with no screen or keys.
import random
import ./meeting { Kind }
import ./testing/pair { Pair, Step }

test "any short meeting agrees with the model" (steps: List<Step>) {
  var pair = Pair.new(people: 4)
  for step in steps {
    pair.apply(step)
    pair.expect_agreement()
    pair.expect_true_warnings()
  }

  pair.expect_true_record()
}

// Generated steps seldom build a long line, so this draws them in a real meeting's proportions.
test "a long forum of thirty agrees with the model" {
  set_time_limit(120s)
  var rng = random.new(each(1, 2, 3)), pair = Pair.new(people: 30)
  pair.apply(:agree(each(1, 3)))
  for _ in 0..500 {
    (a, b) = (u8(rng.below(256)), u8(rng.below(256)))
    pair.apply(match rng.below(100) {
      0..=34 => :raise(a, Kind.all[rng.below(3)], b)
      35..=59 => :follow_proposal
      60..=79 => :wait(a)
      80..=87 => :park(a, b < 64)
      88..=91 => :move(a, b)
      92..=94 => :merge(a, b)
      95..=96 => :lower(a)
      97 => :end_turn
      else => :restart
    })

    pair.expect_agreement()

    // Nobody overrules the program here, so nobody's count ever goes past the limit.
    expect pair.model.queue.all(waiter => waiter.overtaken <= pair.real.pass_limit)
  }

  pair.expect_true_warnings()
  pair.expect_true_record()
}

test "a long forum with a timed agenda agrees with the model, through many last rounds" {
  set_time_limit(120s)
  var rng = random.new(each(1, 2, 3)), pair = Pair.new(people: 12), overruled = 0
  pair.apply(:agree(each(1, 3)))
  pair.apply(:activate(0))
  for _ in 0..400 {
    (a, b) = (u8(rng.below(256)), u8(rng.below(256)))
    pair.apply(match rng.below(100) {
      0..=34 => :raise(a, Kind.all[rng.below(3)], b)
      35..=51 => :follow_proposal
      52..=69 => :wait(a % 32)
      70..=76 => :activate(if b < 224 { a } else { none })
      77..=82 => :allow(a, b)
      83..=85 => :turn_length(b % 64)
      86..=90 => :park(a, b < 32)
      91..=94 => :move(a, b)
      95 => :merge(a, b)
      96..=97 => :lower(a)
      98 => :end_turn
      else => :restart
    })

    pair.expect_agreement()
    expect pair.model.queue.all(waiter => waiter.overtaken <= pair.real.pass_limit)
    if pair.model.proposal() != pair.model.best_of(pair.model.open_hands()) { overruled += 1 }
  }

  // The last round has to have made a difference, or this would test little.
  expect overruled > 0
  pair.expect_true_warnings()
  pair.expect_true_record()
}
