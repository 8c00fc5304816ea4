import ./boards { crossroads, move, taped }

test "look shows each trail's crumbs, and the edges that are free" {
  var current = Game([crossroads, crossroads], ["ann", "bob"])
  current.play("ann", move("1e 2w twist"))
  expect show(current, :look) == """
    square  front              back               free edges
    1       n-s *   e-w        n-s **  e-w ***    n s w
    2       n-s *   e-w        n-s **  e-w ***    n e s
    turn: bob

    """
}

test "each sheet is listed with its sides and rims" {
  tapes: List<Str> = [
    "1e 2w straight", "2e 1w straight", "3n 3s twist", "4n 4s twist", "4e 4w twist",
  ]
  expect sheet_list(taped(5, tapes)) == """
    sheet 1+2: two-sided, 2 rims (1n 2n) (1s 2s)
    sheet 3: one-sided, 1 rim (3e 3w)
    sheet 4: one-sided, 0 rims
    sheet 5: two-sided, 1 rim (5n 5e 5s 5w)

    """
}
