import random

// Each word lists the beams of one minute, as in "a ab b", and "-" is a minute with none.
fn choices_of(words: Str) -> List<List<Cover>> {
  words.words().map(word => word.bytes
    .filter(byte => byte != '-')
    .map(byte => Cover { beam: byte - 'a', off_center: 0 }))
}

fn letter(beam: BeamId) -> Char { Char(u8(beam) + 'a') }

fn words_of(slots: [Slot]) -> Text {
  words: List<Text> = slots.map(slot => match slot {
    :idle => "-"
    :on(beam) => "{letter(beam)}"
    :handover(from, to) => "{letter(from)}>{letter(to)}"
  })

  words.join(" ")
}

fn planned(words: Str, start: BeamId? = none) -> Text {
  words_of(plan(start, choices_of(words), 2))
}

test "a handover needs an overlap that's long enough, and otherwise there's a gap" {
  expect planned("a ab ab b") == "a a>b a>b b"
  expect planned("a a ab b b") == "a - b b b"  // The gap could as well be a minute or two later.
  expect planned("a - - b") == "a - - b"
  expect planned("") == ""
}

test "one long beam is better than two short ones" { expect planned("ac abc abc bc") == "c c c c" }

test "two handovers are better than one lost minute" {
  expect planned("a ab ab bc bc c") == "a a>b a>b b>c b>c c"
}

test "a flight can't jump from the beam that it's on" {
  expect planned("ab ab b", start: 0) == "a>b a>b b"
  expect planned("b b", start: 0) == "- b"
}

test "a handover goes in the middle of the overlap" {
  choices = List.filled_by(8, minute => List.filled_by(2, beam => {
    distance = if beam == 0 { minute } else { 7 - minute }
    Cover { beam: u16(beam), off_center: u16(distance * distance) }
  }))

  expect words_of(plan(0, choices + [[Cover { beam: 1, off_center: 0 }]], 2))
    == "a a a a>b a>b b b b b"
}

// The model: it lists every plan that the rules in NOTES.md allow, and scores each.
fn every_plan(on: BeamId?, choices: [List<Cover>], length: Size) -> List<List<Slot>> {
  if choices.is_empty() { return [[]] }

  var plans = List<List<Slot>>()
  for rest in every_plan(none, choices[1..], length) { plans.push([Slot.idle] + rest) }
  for cover in choices[0] {
    from = on else cover.beam
    minutes = if from == cover.beam { 1 } else { length }
    slot: Slot = if from == cover.beam { :on(from) } else { :handover(from, cover.beam) }
    is_allowed = minutes <= choices.size and every covers in choices[..minutes] {
      covers.any(c => c.beam == from) and covers.any(c => c.beam == cover.beam)
    }

    if not is_allowed { continue }
    for rest in every_plan(cover.beam, choices[minutes..], length) {
      plans.push(List.filled(minutes, slot) + rest)
    }
  }

  plans
}

fn score(start: BeamId?, choices: [List<Cover>], slots: [Slot]) -> (Int, Int, Int) {
  var joins = 0, off_center = 0, on = start
  for i, slot in slots {
    if slot is not :idle and slot.ends_on() != on { joins += 1 }
    on = slot.ends_on()
    for cover in choices[i] {
      if slot.holds(cover.beam) { off_center += cover.off_center }
    }
  }

  (slots.count(slot => slot is :idle), joins, off_center)
}

test "the plan is allowed, and no allowed plan is better" {
  var rng = random.new(1)
  for _ in 0..3000 {
    start: BeamId? = if rng.below(2) == 0 { none } else { u16(rng.below(3)) }
    length = 1 + rng.below(3)
    var choices = List.filled(rng.below(8), List<Cover>())
    for edit covers in choices {
      for beam in 0..3 {
        if rng.below(3) > 0 {
          covers.push(Cover { beam: u16(beam), off_center: u16(rng.below(9)) })
        }
      }
    }

    slots = plan(start, choices, length)
    allowed = every_plan(start, choices, length)
    expect allowed.has(slots)
    expect allowed.all(other => score(start, choices, slots) <= score(start, choices, other))
  }
}
