import random
import ./air { BubbleSize, Room, outside }
import ./geometry { distance, middle, point, polar }
import ./inspection { expect_sound }
import ./survey

fn run(edit foam: Foam, thorns: [Point], ticks: Int) -> List<Pop> {
  var pops = List<Pop>()
  for _ in 0..ticks { pops.append(tick(edit foam, thorns).pops) }
  pops
}

// A bubble in the middle, and another that has come in from the right.
fn pair(first: Int, second: Int, thorns: [Point] = []) -> Foam {
  var foam = Foam()
  _ = foam.blow(middle, first)
  _ = foam.blow(point(300.0, 0.0), second)
  _ = run(edit foam, thorns, 700)
  foam
}

fn wall_length(foam: Foam, a: Room, b: Room) -> F64 {
  foam.strips.filter(strip => strip.separates(a, b)).sum(strip => survey.length_of(foam, strip))
}

// In the true double bubble, each half is a circle of radius r, less a segment of 120 degrees. So 4
// puffs give r = 66.6. The shared wall is r√3 long, and each outer one is 4πr/3.
test "two equal bubbles make the double bubble of the textbooks" {
  foam = pair(4, 4)
  expect wall_length(foam, 1, 2).is_near(115.3, 2.0)
  expect wall_length(foam, each(1, 2), outside).is_near(278.9, 2.0)
}

test "a small bubble bulges into a large one" {
  foam = pair(20, 2)
  shared =
    foam.strips.filter(strip => strip.separates(1, 2)).map(strip => foam.position(strip.from))
  apex = shared.min_by(spot => spot.x) else panic("they share no wall")
  expect apex.y.abs() < 10.0 and shared.any(spot => spot.x > apex.x + 10.0)
}

test "a shared wall that's pushed on to a thorn pops, and leaves one round room" {
  foam = pair(5, 3, thorns: [point(25.0, 0.0)])
  expect foam.air.puffs == [0, 8, 0]
  expect foam.strips.all(strip => distance(foam.position(strip.from), middle).is_near(84.4, 1.5))
}

test "a shared wall that stops short of a thorn stands" {
  expect pair(5, 1, thorns: [point(-10.0, 0.0)]).air.puffs == [0, 5, 1]
}

test "a bubble that flies into a thorn is lost to the outside" {
  expect pair(5, 3, thorns: [point(180.0, 10.0)]).air.puffs == [3, 5, 0]
}

test "whatever is blown, the walls stay sound, and none gets past a thorn without popping" (
  seed: u32,
) {
  set_time_limit(120s)
  var rng = random.new(seed), foam = Foam()
  _ = foam.blow(middle, rng.between(1, 20))
  thorns = [
    polar(90.0 * rng.float(), 6.3 * rng.float()),
    polar(250.0 * rng.float(), 6.3 * rng.float()),
  ]
  for _ in 0..5 {
    _ = foam.blow(polar(450.0, 6.3 * rng.float()), rng.between(1, 6))
    for _ in 0..300 {
      rooms_before = thorns.map(thorn => survey.room_at(foam, thorn))
      news = tick(edit foam, thorns)
      expect not news.pops.is_empty()
        or thorns.map(thorn => survey.room_at(foam, thorn)) == rooms_before
    }

    expect_sound(foam)
  }
}

test "a crowd of thirty bubbles stays sound" {
  set_time_limit(120s)
  var foam = Foam()
  for i in 0..30 {
    _ = foam.blow(polar(450.0, F64(i * i)), 1 + i * 5 % 6)
    _ = run(edit foam, [], 250)
    expect_sound(foam)
  }

  expect foam.air.rooms().size == 30
}

// The small bubble ends up in the middle of the wall between the large ones, and cuts it in two.
test "a wall in two stretches pops as one, and the bubble between them floats free" {
  var foam = pair(20, 1)
  _ = foam.blow(point(400.0, 0.0), 20)
  _ = run(edit foam, [], 700)
  expect wall_length(foam, 2, outside) == 0.0
  shared =
    foam.strips.filter(strip => strip.separates(1, 3)).map(strip => foam.position(strip.from))
  expect shared.any(spot => spot.y > 60.0) and shared.any(spot => spot.y < -60.0)

  [pop] = run(edit foam, [point(0.0, 70.0)], 700) else panic("there should be one pop")
  expect (foam.air.rooms().size, foam.air.held_by(pop.kept), foam.air.held_by(2)) == (2, 40, 1)
  expect wall_length(foam, pop.kept, 2).is_near(187.6, 3.0)
  expect_sound(foam)
}

// The bubbles' walls are 10 apart, and the thorn is midway between them.
test "a thorn that touches two walls pops both in the same tick" {
  var foam = Foam()
  _ = foam.blow(middle, 4)
  _ = foam.blow(point(130.0, 0.0), 4)
  expect tick(edit foam, [point(65.0, 0.0)]).pops.size == 2
  expect foam.air.puffs == [8, 0, 0]
}
