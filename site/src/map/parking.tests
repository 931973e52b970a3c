import random
import ../rules/mine { Place, Spot }
import ../testing/random_mine { random_mine }
import ../testing/small_mine { fork, small_mine }

test "twelve marks stay on the map and apart, however close their junctions are drawn" (seed: u32) {
  var dice = random.new(seed), site = random_mine(seed)
  scale = 1 + dice.below(10)
  for id, place in copy site.places {
    spot = Spot { x: dice.below(100 * scale), y: dice.below(60 * scale) }
    site.set_place(id, Place { ..place, spot })
  }

  junctions = site.junctions()[..1 + dice.below(site.junctions().size)].list()
  marks = List.filled_by(12, at => Mark {
    machine: MachineId(at),
    place: junctions[dice.below(junctions.size)],
    area: Area.around(Point { x: 0.0, y: 0.0 }, F64(19 + dice.below(30)), F64(14 + dice.below(7))),
    stays_put: at == 0 and dice.below(2) == 0,
  })

  offsets = spread(site, marks)
  var drawn = List<Area>()
  for mark in marks {
    var area = mark.area.offset_by(point_of(site, mark.place))
    if not mark.stays_put {
      area = area.offset_by(offsets[mark.machine])
      expect -40.0 <= area.left
        and area.right <= 1040.0
        and -40.0 <= area.top
        and area.bottom <= 640.0
    }

    expect drawn.all(
      it => it.right < area.left
        or area.right < it.left
        or it.bottom < area.top
        or area.bottom < it.top
    )
    drawn.push(area)
  }
}

test "a crowd that's larger than the grid gets each cell before it gets any twice" {
  area = Area.around(Point { x: 0.0, y: 0.0 }, 19.0, 14.0)
  marks =
    List.filled_by(626, at => Mark { machine: MachineId(at), place: fork, area, stays_put: false })
  offsets = spread(small_mine(), marks).values()
  expect offsets.size == 626 and offsets[625] == offsets[0]
  for at in 0..625 { expect not offsets[..at].has(offsets[at]) }
}
