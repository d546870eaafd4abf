// Reads an airfield's file, follows the names by which its entries refer to each other, and shapes
// its surfaces.
import json
import unicode
import ./airfield { Airfield, Obstacle, Runway, Shape, Surface }
import ./form { Form }
import ./geometry { Point }
import ./lanes { Lane, Rise }
import ./measures { Coordinate, Elevation, float }
import ./rounds { Round }

pub data Mistake { message: Text }

pub fn read_airfield(source: [u8]) -> Airfield {
  // So the claims on `build` hold of what's returned.
  claim if succeeds { identical(result, build(json.decode_strict<Form>(source))) }

  written = json.decode_strict<Form>(source) catch e { fail Mistake { message: "{e}" } }
  build(written)
}

// Whether `found` is how far (x, y) is east and north of the first runway's first end. The distance
// is exact in thousandths, and is rounded only once, as it becomes a float.
spec fn is_at(found: Point, written: Form, x: Coordinate, y: Coordinate) -> Bool {
  runway = written.runways.first() else return false
  identical(found.x, F64(x.units - runway.ends[0].x.units) / 1000.0)
    and identical(found.y, F64(y.units - runway.ends[0].y.units) / 1000.0)
}

spec fn all_differ(names: [form.Name]) -> Bool {
  every later in 0..names.size {
    every earlier in 0..later { names[earlier] != names[later] }
  }
}

spec fn lists_each_once(surface: form.Surface) -> Bool {
  match surface {
    :sides(sides) => all_differ(sides.of)
    :shelf(shelf) => all_differ(shelf.runways)
    :strip(_) | :ramp(_) | :cone(_) => true
  }
}

fn build(written: Form) -> Airfield {
  claim if succeeds {
    result.unit == written.unit
      and identical(result.origin.x, F64(written.runways[0].ends[0].x.units) / 1000.0)
      and identical(result.origin.y, F64(written.runways[0].ends[0].y.units) / 1000.0)
  }

  // Each obstacle keeps its position in the list, its place and its own figures.
  claim if succeeds {
    result.obstacles.size == written.obstacles.size and every index, listed in written.obstacles {
      result.obstacles[index].name == listed.name
        and is_at(result.obstacles[index].place, written, listed.x, listed.y)
        and result.obstacles[index].ground == listed.ground
        and result.obstacles[index].height == listed.height
        and result.obstacles[index].jib == listed.jib
    }
  }

  // Each surface keeps its position and its name, and has the shape that its own entry gives. A
  // verdict names a surface by its position, and the position also settles a tie.
  claim if succeeds {
    result.surfaces.size == written.surfaces.size and every index, listed in written.surfaces {
      result.surfaces[index].name == listed.name()
        and identical(result.surfaces[index].shape, shape_of(written, listed))
    }
  }

  // The runways are measured from the same origin as the obstacles.
  claim if succeeds {
    result.runways.size == written.runways.size and every index, listed in written.runways {
      result.runways[index].name == listed.name and every side in 0..2 {
        end = listed.ends[side]
        result.runways[index].end_names[side] == end.name
          and is_at(result.runways[index].ends[side].place, written, end.x, end.y)
      }
    }
  }

  // A name in the report can mean only one surface, or one obstacle.
  claim if succeeds {
    every later, surface in result.surfaces {
      every earlier in 0..later { result.surfaces[earlier].name != surface.name }
    }
  }

  claim if succeeds {
    every later, obstacle in result.obstacles {
      every earlier in 0..later { result.obstacles[earlier].name != obstacle.name }
    }
  }

  // No surface lists a name twice, which could stand in for one that it was meant to cover.
  claim if succeeds {
    every listed in written.surfaces { lists_each_once(listed) }
  }

  refuse_alike_names("runway", written.runways.map(runway => runway.name))
  refuse_alike_names(
    "runway end",
    written.runways.flat_map(runway => runway.ends.map(end => end.name)),
  )
  refuse_alike_names("surface", written.surfaces.map(surface => copy surface.name()))
  refuse_alike_names("obstacle", written.obstacles.map(obstacle => obstacle.name))

  var surfaces = List<Surface>()
  for surface in written.surfaces {
    shape = {
      refuse_repeated_references(surface)
      shape_of(written, surface)
    } catch e {
      fail Mistake { message: "surface \"{surface.name()}\": {e.message}" }
    }

    surfaces.push(Surface { name: surface.name(), shape })
  }

  first_end = written.runways[0].ends[0]
  Airfield {
    name: written.name,
    unit: written.unit,
    origin: Point { x: float(first_end.x), y: float(first_end.y) },
    runways: written.runways.map(runway => Runway {
      name: runway.name,
      end_names: [runway.ends[0].name, runway.ends[1].name],
      ends: ends_of(written, runway),
    }),
    surfaces,
    obstacles: written.obstacles.map(listed => Obstacle {
      name: listed.name,
      place: place(written, listed.x, listed.y),
      ground: listed.ground,
      height: listed.height,
      jib: listed.jib,
    }),
  }
}

// A reader would take names that differ only in case or outer spaces for the same one.
fn refuse_alike_names(kind: Str, names: [Text]) {
  claim succeeds == every later in 0..names.size {
    every earlier in 0..later {
      unicode.name_key(names[earlier]) != unicode.name_key(names[later])
    }
  }

  var seen = Set<Text>()
  for name in names {
    if not seen.add(unicode.name_key(name)) {
      fail Mistake { message: "more than one {kind} is named \"{name}\"" }
    }
  }
}

fn refuse_repeated_references(surface: form.Surface) {
  claim succeeds == lists_each_once(surface)

  match surface {
    :sides(sides) => refuse_exact_repeats("of", sides.of)
    :shelf(shelf) => refuse_exact_repeats("runways", shelf.runways)
    :strip(_) | :ramp(_) | :cone(_) => {}
  }
}

// A reference spells its name exactly, so one that differs at all is no repeat.
fn refuse_exact_repeats(list: Str, references: [form.Name]) {
  claim succeeds == all_differ(references)

  var seen = Set<Text>()
  for name in references {
    if not seen.add(name) {
      fail Mistake { message: "\"{list}\" lists \"{name}\" more than once" }
    }
  }
}

// The origin is taken off before the numbers become floats, so that it's taken off exactly.
fn place(written: Form, x: Coordinate, y: Coordinate) -> Point {
  origin = written.runways[0].ends[0]
  Point { x: float(x - origin.x), y: float(y - origin.y) }
}

fn ends_of(written: Form, runway: form.Runway) -> [lanes.End; 2] {
  [end_of(written, runway.ends[0]), end_of(written, runway.ends[1])]
}

fn end_of(written: Form, end: form.End) -> lanes.End {
  lanes.End { place: place(written, end.x, end.y), elevation: float(end.elevation) }
}

fn named_runway(written: Form, name: Str) -> [lanes.End; 2] {
  runway = written.runways.first_where(runway => runway.name == name)
    else fail Mistake { message: "no runway is named \"{name}\"" }
  ends_of(written, runway)
}

// Returns the end with this name, and then the other end of its runway.
fn named_end(written: Form, name: Str) -> [lanes.End; 2] {
  for runway in written.runways {
    [first, second] = ends_of(written, runway)
    if runway.ends[0].name == name { return [first, second] }
    if runway.ends[1].name == name { return [second, first] }
  }

  fail Mistake { message: "no runway end is named \"{name}\"" }
}

fn named_lane(written: Form, name: Str) -> Lane {
  match written.surfaces.first_where(surface => surface.name() == name) {
    some(:strip(strip)) => strip_of(written, strip)
    some(:ramp(ramp)) => ramp_of(written, ramp)
    else => fail Mistake { message: "no strip or ramp is named \"{name}\"" }
  }
}

fn named_shelf(written: Form, name: Str) -> Round {
  some(:shelf(shelf)) = written.surfaces.first_where(surface => surface.name() == name)
    else fail Mistake { message: "no shelf is named \"{name}\"" }
  shelf_of(written, shelf)
}

fn shape_of(written: Form, surface: form.Surface) -> Shape {
  match surface {
    :strip(strip) => :flat(strip_of(written, strip).facets())
    :ramp(ramp) => :flat(ramp_of(written, ramp).facets())
    :shelf(shelf) => :round(shelf_of(written, shelf))
    :sides(sides) => {
      var facets = List<geometry.Facet>()
      for name in sides.of {
        lane = named_lane(written, name)
        facets.append(lane.sides(rise_from(name, lane.foot(), sides.slope, sides.top, sides.width)))
      }

      :flat(facets)
    }
    :cone(cone) => {
      shelf = named_shelf(written, cone.around)
      rise = rise_from(cone.around, shelf.elevation, cone.slope, cone.top, cone.width)
      :round(rounds.cone(shelf, rise))
    }
  }
}

fn strip_of(written: Form, strip: form.Strip) -> Lane {
  [first, second] = named_runway(written, strip.runway)
  lanes.strip(first, second, float(strip.width), float(strip.beyond_ends))
}

fn ramp_of(written: Form, ramp: form.Ramp) -> Lane {
  [end, other] = named_end(written, ramp.end)
  lanes.ramp(end.place, other.place, lanes.Ramp {
    offset: float(ramp.offset),
    elevation: ramp.elevation.map(elevation => float(elevation)) else end.elevation,
    width: float(ramp.width),
    splay: ramp.splay.ratio(),
    max_width: ramp.max_width.map(width => float(width)),
    sections: ramp.sections.map(section => lanes.Section {
      length: float(section.length),
      slope: section.slope.ratio(),
    }),
  })
}

fn shelf_of(written: Form, shelf: form.Shelf) -> Round {
  var centres = shelf.points.map(spot => place(written, spot.x, spot.y))
  for name in shelf.runways {
    [first, second] = named_runway(written, name)
    beyond = second.place.minus(first.place).unit().times(float(shelf.beyond_ends))
    centres.extend([first.place.minus(beyond), second.place.plus(beyond)])
  }

  rounds.shelf(centres, float(shelf.radius), float(shelf.elevation))
}

// A top that's too low would leave no surface at all, and all that's under it would go unchecked.
fn rise_from(
  base: Str,
  foot: F64,
  slope: form.Climb,
  top: Elevation?,
  width: form.Extent?,
) -> Rise {
  if top is some(elevation) and float(elevation) <= foot {
    fail Mistake { message: "its top must be an elevation above \"{base}\"" }
  }

  Rise {
    slope: slope.ratio(),
    top: top.map(elevation => float(elevation)),
    width: width.map(extent => float(extent)),
  }
}
