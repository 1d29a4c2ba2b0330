import shadow { NothingSaved, Shadow }
import ./fixtures/failures { Jammed }
import ./fixtures/rig { a, direct, shadow_of, value }
import ./fixtures/plotter { Plotter }

test "the defaults are wanted until something else is" {
  var plotter = Shadow.new(Plotter {})
  expect plotter.wanted(:pen) == :pen(1) and plotter.wanted(:label) is none
  plotter.want(:pen(2))
  expect plotter.wanted(:pen) == :pen(2) and plotter.wanted(:speed) == :speed(10)
}

test "each restore goes back to its own save" {
  var plotter = Shadow.new(Plotter {})
  plotter.save()
  plotter.want(:pen(2))
  plotter.save()
  plotter.want(:pen(3))
  plotter.want(:label("north"))
  expect plotter.depth() == 2

  plotter.restore()
  expect plotter.wanted(:pen) == :pen(2) and plotter.wanted(:label) is none
  plotter.restore()
  expect plotter.wanted(:pen) == :pen(1) and plotter.depth() == 0
}

test "a restore without a save is refused, and changes nothing" {
  var plotter = Shadow.new(Plotter {})
  plotter.want(:pen(2))
  expect plotter.restore() fails NothingSaved {}
  expect "{NothingSaved {}}" == "there's no save to restore"
  expect plotter.wanted(:pen) == :pen(2)
}

test "a scope is undone even if it leaves a save open" {
  var plotter = Shadow.new(Plotter {})
  plotter.scoped((edit inner) => {
    inner.want(:pen(2))
    inner.save()
  })

  expect plotter.wanted(:pen) == :pen(1) and plotter.depth() == 0
}

test "a scope is undone if it fails" {
  var plotter = Shadow.new(Plotter {})
  expect plotter.scoped((edit inner) => {
    inner.want(:pen(2))
    fail Jammed {}
  }) fails Jammed {}

  expect plotter.wanted(:pen) == :pen(1)
}

test "a scope can't restore a save that was made outside it" {
  var plotter = Shadow.new(Plotter {})
  plotter.save()
  plotter.want(:pen(2))
  expect plotter.scoped((edit inner) => inner.restore()) fails NothingSaved {}
  expect plotter.wanted(:pen) == :pen(2) and plotter.depth() == 1
}

test "three scopes each start at depth 0, and undo their wants but not what became known" {
  setters = List.filled_by(4, level => (value(a, level), direct(a, level)))
  var mirror = shadow_of([value(a, 0)], setters)
  mirror.save()
  mirror.scoped((edit outer) => {
    outer.want(value(a, 1))
    expect outer.depth() == 0
    outer.scoped((edit middle) => {
      middle.want(value(a, 2))
      expect middle.depth() == 0
      expect middle.scoped((edit inner) => {
        inner.want(value(a, 3))
        expect inner.depth() == 0 and inner.prepare([a]) == [direct(a, 3)]
        fail Jammed {}
      }) fails Jammed {}

      expect middle.wanted(a) == value(a, 2) and middle.known(a) == value(a, 3)
    })
  })

  expect mirror.depth() == 1 and mirror.prepare([a]) == [direct(a, 0)]
}
