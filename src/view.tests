import ./boards { crossroads, move, taped }

test "look shows each trail's crumbs, and the edges that are free" {
  var current = Game([crossroads, crossroads], ["ann", "bob"])
  current.play("ann", move("1e 2w twist"))
  expect show(current, :look) == """
    square  front              back               free edges
    1       n-s *   e-w        n-s **  e-w ***    n s w
    2       n-s *   e-w        n-s **  e-w ***    n e s
    turn: bob

    """
}

test "each sheet is listed with its sides and rims" {
  tapes: List<Str> = [
    "1e 2w straight", "2e 1w straight", "3n 3s twist", "4n 4s twist", "4e 4w twist",
  ]
  expect sheet_list(taped(5, tapes)) == """
    sheet 1+2: two-sided, 2 rims (1n 2n) (1s 2s)
    sheet 3: one-sided, 1 rim (3e 3w)
    sheet 4: one-sided, 0 rims
    sheet 5: two-sided, 1 rim (5n 5e 5s 5w)

    """
}

test "a move is reported with its tours, the sheets and the score" {
  var current = Game([crossroads, crossroads], ["ann", "bob"])
  current.play("ann", move("1e 2w straight"))
  closing = move("2e 1w twist")
  closed = current.play("bob", closing)
  expect move_report(current, "bob", closing, closed) == """
    bob tapes 2e to 1w with a twist
    ann's ant tours 2 front e-w, 1 front e-w, 2 back e-w, 1 back e-w
    ann earns 16 (6 crumbs + 10 for both faces of 1, 2)
    sheet 1+2: one-sided, 1 rim (1n 2n 1s 2s)
    score: ann 16, bob 0
    turn: ann

    """
  expect show(current, :look).contains("1       n-s *   e-w        n-s **  e-w        n s\n")
}

test "the highest score wins, and may be shared" {
  var current = Game([crossroads], ["ann", "bob", "cat"])
  current.play("ann", move("1n 1s straight"))
  (join, ending) = each(
    ("straight", "bob 3, cat 0\ngame over: ann and bob tie"),
    ("twist", "bob 8, cat 0\ngame over: bob wins"),
  )
  current.play("bob", move("1e 1w {join}"))
  expect show(current, :score) == "score: ann 3, {ending}\n"
}

test "help gives the bonus that's paid" {
  expect help.contains("and {bonus_points} for each square")
}

expect help.contains("\n  skip ")
expect help.contains("\n  bot NAME [easy|hard] ") and help.contains("\n  dismiss NAME ")

test "each open trail with an ant is listed once" {
  var current = Game([crossroads, crossroads], ["ann", "bob"])
  expect show(current, :trails) == "no open trail has an ant\n"
  current.play("ann", move("1e 2w straight"))
  current.play("bob", move("1n 2e twist"))
  expect show(current, :trails) == """
    trail 1s front to 1w back: ann's ant, worth 12 (7 crumbs + 5 for both faces of 1)
    trail 1s back to 1w front: ann's ant, worth 7 (2 crumbs + 5 for both faces of 1)

    """
}
