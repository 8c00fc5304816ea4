import ./boards { crossroads, move }

test "look shows each trail's crumbs, and the edges that are free" {
  var current = Game([crossroads, crossroads], ["ann", "bob"])
  current.play("ann", move("1e 2w twist"))
  expect show(current, :look) == """
    square  front              back               free edges
    1       n-s *   e-w        n-s **  e-w ***    n s w
    2       n-s *   e-w        n-s **  e-w ***    n e s
    turn: bob

    """
}
