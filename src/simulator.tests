import ./motion { Kind, Sample, Swing }
import ./plain_simulator
import ./planes { Planes }
import ./scan { Query, Tolerance }

fn performed(seed: Int, number: Int, blocks: Size) -> List<Block> {
  var planner = Planner.new(seed, number, blocks)
  var workspace = Workspace.new()
  var footwork = Footwork {}
  List.filled_by(blocks, _ => {
    var block = Block.blank()
    workspace.perform(planner.next_plan(), edit footwork, edit block)
    block
  })
}

fn session(seed: Int, number: Int, blocks: Size) -> (List<Sample>, List<Swing>) {
  var samples = List<Sample>()
  var swings = List<Swing>()
  for block in performed(seed, number, blocks) {
    samples.extend(block.samples())
    swings.extend(block.swings)
  }

  (samples, swings)
}

fn around(samples: [Sample], swing: Swing) -> [Sample] {
  samples[swing.contact - 60..swing.contact + 60]
}

fn is_moving(samples: [Sample]) -> Bool {
  Query.new(Planes.of(samples), Tolerance { band: 0, threshold: 0 }) is not none
}

test "a seed and a session number decide the motion" {
  expect session(1, 1, 2) == session(1, 1, 2)
  expect session(1, 1, 2) != session(2, 1, 2)
  expect session(1, 1, 2) != session(1, 2, 2)
}

test "the motion is the plain simulator's" {
  (seed, blocks) = each((1, 14), (-7, 14), (3, 1))
  expect performed(seed, 2, blocks) == plain_simulator.session(seed, 2, blocks)
}

test "swings are two seconds apart or more, and lie inside their session" {
  (samples, swings) = session(each(1, 2, 3), 1, 12)
  expect swings.size > 0
  for at, swing in swings {
    expect swing_reach <= swing.contact <= samples.size - swing_reach
    if at > 0 {
      expect swing.contact - swings[at - 1].contact >= 2 * samples_per_second
    }
  }
}

test "the racket is motionless on the bench, and never in a swing" {
  (samples, swings) = session(1, 1, 60)
  expect samples.chunks(200).any(part => not is_moving(part))
  expect swings.all(swing => is_moving(around(samples, swing)))
}

test "a swing resembles those of its kind, and no others" {
  (samples, swings) = session(1, 1, 60)
  for kind in Kind.all {
    example = swings.first_where(swing => swing.kind == kind) else panic("no {kind} was played")
    query = Query.new(Planes.of(around(samples, example)), Tolerance { band: 12, threshold: 450 })
      else panic("a swing moves")
    for swing in swings {
      expect query.scan(Planes.of(around(samples, swing)), 0).hits.size == Int(swing.kind == kind)
    }
  }
}
