import ./samples { marlow, refusal }

test "the example is read" {
  form = json.decode_strict<Form>(marlow)
  expect (form.runways.size, form.surfaces.size, form.obstacles.size) == (2, 11, 6)
}

test "a mistake in an entry is refused with its place" {
  expect refusal(`"splay": "10%"`, `"spay": "10%"`)
    == `"surfaces[5]": line 23: spay isn't allowed here. Did you mean splay?`
  expect refusal(`"1 in 7"`, `"1:7"`)
    == `"surfaces[7].slope": must be a slope such as "2%" or "1 in 50", from 0% to 1000%`
  expect refusal(`"1 in 7"`, `"0%"`) == `"surfaces[7].slope": can't be level`
  expect refusal(`"width": 80`, `"width": 0`) == `"surfaces[1].width": must be more than 0`
  expect refusal(`"height": 24`, `"height": -24`) == `"obstacles[1].height": must be 0 to 1000000`
  expect refusal(`"height": 24`, `"height": 24.0001`)
    == `"obstacles[1].height": must have at most 3 digits after the point`
  expect refusal(`"ground": 97, `, "") == `"obstacles[1].ground": is needed`
  expect refusal(`"Hospital crane"`, `" "`) == `"obstacles[2].name": can't be blank`
  expect refusal(`"Hospital crane"`, `"a\nb"`)
    == `"obstacles[2].name": can't hold control characters`
  expect refusal(`, "top": 245`, "") == `"surfaces[10]": needs a top or a width`
  expect refusal(`"max_width": 1200`, `"max_width": 100`)
    == `"surfaces[4]": has a max_width that's less than its width`
  expect refusal(`8400`, `999999`) == `"surfaces[2]": is longer than 1000000`
  expect refusal(`"x": 432160, "y": 5620405`, `"x": 430000, "y": 5620000`)
    == `"runways[0]": has both ends in one place`
  expect refusal(`"metres"`, `"yards"`) == `"unit": must be metres or feet`
}

test "a slope that would never end is refused" {
  expect refusal(`"1 in 7", "top": 145`, `"1 in 7"`) == `"surfaces[7]": needs a top or a width`
  expect refusal(`"slope": "5%"`, `"slope": "0%"`) == `"surfaces[10].slope": can't be level`
}

test "a name can't be blank or break its line, in any script" {
  expect refusal("Hospital crane", `\u00a0\u3000`) == `"obstacles[2].name": can't be blank`
  expect refusal("Hospital crane", each(`a\rb`, `a\u0085b`, `a\u2028b`, `a\u202eb`))
    == `"obstacles[2].name": can't hold control characters`
}

test "with no surfaces, an airfield is refused, since every obstacle would seem outside" {
  (runways, _) = marlow.cut_text(`"surfaces"`)
  expect refusal(marlow, runways + `"surfaces": []}`) == "needs at least one surface"
}

test "a list that a surface needs can't be empty" {
  expect refusal(`[{"length": 15000, "slope": "2%"}]`, "[]")
    == `"surfaces[4]": needs at least one section`
  expect refusal(`["Strip 14/32", "Approach 14", "Approach 32"]`, "[]")
    == `"surfaces[8]": needs a strip or a ramp in "of"`
  expect refusal(`["08/26", "14/32"]`, "[]")
    == `"surfaces[9]": needs runways or points to go around`
  expect json.decode_strict<Form>(
    `{"name": "A", "unit": "feet", "runways": [], "surfaces": []}`
  ) fails json.Error { .. }
}

fn jib_refusal(jib: Str) -> Text { refusal(`"height": 57`, "\"height\": 57, \"jib\": \{{jib}}") }

test "a jib may turn between any two directions, or all the way round" {
  expect jib_refusal(
    each(
      `"reach": 0`,
      `"reach": 1000000, "from": 0, "to": 360`,
      `"reach": 0.001, "from": 360, "to": 0.001`,
      `"reach": 60, "from": 359.999, "to": 0`,
    )
  ) == "accepted"
}

test "a jib's bearings come as a pair, and can't point the same way" {
  expect jib_refusal(each(`"reach": 60, "from": 90`, `"reach": 60, "to": 90`))
    == `"obstacles[2].jib": needs both "from" and "to", or neither`

  (from, to) = each(("0", "0"), ("90", "90.000"), ("360", "360"), ("360", "0"))
  expect jib_refusal("\"reach\": 60, \"from\": {from}, \"to\": {to}")
    == `"obstacles[2].jib": has bearings that point the same way. For a full turn, give 0 to 360 or neither`
}

test "a mistake in a jib's figures is refused with its place" {
  expect jib_refusal("") == `"obstacles[2].jib.reach": is needed`
  expect jib_refusal(each(`"reach": -1`, `"reach": 1000000.001`))
    == `"obstacles[2].jib.reach": must be 0 to 1000000`
  expect jib_refusal(`"reach": 60, "from": -1, "to": 90`)
    == `"obstacles[2].jib.from": must be 0 to 360`
  expect jib_refusal(`"reach": 60, "from": 1, "to": 360.001`)
    == `"obstacles[2].jib.to": must be 0 to 360`
  expect jib_refusal(`"reach": 60, "from": 1.0001, "to": 90`)
    == `"obstacles[2].jib.from": must have at most 3 digits after the point`
  expect jib_refusal(`"reach": 60, "form": 1, "too": 90`).contains("form isn't allowed here")
}
