import ./boards { end, taped }

fn ends(texts: [Str]) -> List<End> { texts.map(text => end(text)) }

test "a walk stops at a free edge" {
  expect follow(taped(2, ["1e 2n twist"]), end("1w front"))
    == Walk { steps: ends(["1w front", "2n back"]), is_closed: false }
}

test "a walk round a tube stays on one face" {
  expect follow(taped(1, ["1n 1s straight"]), end("1n back"))
    == Walk { steps: ends(["1n back"]), is_closed: true }
}

test "a walk round a Möbius band takes two laps" {
  expect follow(taped(2, ["1e 2w straight", "2e 1w twist"]), end("1w front"))
    == Walk { steps: ends(["1w front", "2w front", "1w back", "2w back"]), is_closed: true }
}

test "a walk may cross its own trail" {
  expect follow(taped(1, ["1s 1e straight", "1w 1n straight"]), end("1n front"))
    == Walk { steps: ends(["1n front", "1e front"]), is_closed: true }
}
