import random
import ./figure { FigureError }

test "no two names begin with the same letter" {
  initials = (leads + partners).map(name => name[0])
  expect Set.of(initials).size == initials.size
}

test "a draft has what its kind calls for, and no dancer meets a wall or a pillar" {
  kind = each(Kind.all)
  var rng = random.new(1), drafted = 0
  for _ in 0..200 {
    room = draft(edit rng, kind) catch FigureError(_) { continue }
    drafted += 1
    expect room.floor.rows.any(row => row.has(:open_floor)) == (kind != :plain)
    expect room.couples.any(couple => couple.lead.is_gallant) == (kind != :plain)
    expect (room.exchange is not none) == (kind == :chaperoned)
    expect room.dancers()
      .all(dancer => dancer.poses.all(pose => not room.floor.is_solid(pose.tile)))
  }

  expect drafted >= 50
}
