test "a robot moves over for one that has no other chance" {
  wants = [Want { has: 0, target: 1, options: [0, 1] }, Want { has: 0, target: 1, options: [0] }]
  expect allot(wants, [1, 1]) == [[1], [0]]
}

test "when scouts are short, the robot seen least comes first" {
  wants = [Want { has: 2, target: 4, options: [0, 1] }, Want { has: 0, target: 4, options: [0, 1] }]
  expect allot(wants, [1, 1]) == [[1], [1]]
}

test "a robot's last match is kept in reserve" {
  expect allot([Want { has: 0, target: 1, options: [0, 1] }], [1, 3]) == [[0], []]
}

type Few = Size where it <= 3
type Drawn { has: Few, target: Few, plays: [Bool; 4] }

// The most observations that could be added, found by trying every choice for every robot.
fn most_possible(wants: [Want], room: [Size]) -> Int {
  want = wants.first() else return 0
  var best = most_possible(wants[1..], room)
  if want.has >= want.target { return best }
  for at, game in want.options {
    if room[game] == 0 { continue }
    var left: List<Size> = room, rest: List<Want> = wants
    left[game] -= 1
    rest[0] = Want { ..want, has: want.has + 1, options: want.options[at + 1..] }
    best = max(best, 1 + most_possible(rest, left))
  }

  best
}

test "no other choice would add more observations" (drawn: [Drawn; 4], scouts: [Few; 4]) {
  games: List<Size> = [0, 1, 2, 3]
  wants = drawn.map(it => Want {
    has: it.has,
    target: it.target,
    options: games.filter(game => it.plays[game]),
  })

  room: List<Size> = scouts.map(count => count)
  chosen = allot(wants, room)

  expect chosen.sum(robots => robots.size) == most_possible(wants, room)
  for game, robots in chosen {
    expect robots.size <= room[game] and Set.of(robots).size == robots.size
    expect robots.all(robot => wants[robot].options.has(game))
  }

  for robot, want in wants {
    expect chosen.count(robots => robots.has(robot)) <= max(0, want.target - want.has)
  }
}
