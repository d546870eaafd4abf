// What each kind of surface allows, on its edges and just past them.
import server/scenarios
import ./command { check_report }
import ./samples { field_with, level_field }

test "a ramp spreads to its greatest width, and climbs section by section" with scenarios {
  surfaces = """
    \{"kind": "ramp", "name": "Take-off", "end": "27", "offset": -100, "width": 180,
      "splay": "12.5%", "max_width": 580,
      "sections": [\{"length": 1000, "slope": "2%"}, \{"length": 2000, "slope": "1 in 40"},
      \{"length": 1000, "slope": "0%"}]}
    """
  obstacles = """
    \{"name": "Before the start", "x": 1899.999, "y": 0, "ground": 100, "height": 10},
    \{"name": "On the splay", "x": 2700, "y": 190, "ground": 100, "height": 16},
    \{"name": "Beside the splay", "x": 2700, "y": 190.001, "ground": 100, "height": 40},
    \{"name": "Second section", "x": 3900, "y": -290, "ground": 110.4, "height": 34.3},
    \{"name": "Past the widest", "x": 3900, "y": -300, "ground": 100, "height": 60},
    \{"name": "Level end", "x": 5900, "y": 0, "ground": 120, "height": 60}
    """
  check_report(level_field(surfaces, obstacles), """
    1. Before the start: outside all the supplied surfaces. It stands 10 m.
    2. On the splay: clear. It stands 16 m, and Take-off allows 16 m.
    3. Beside the splay: outside all the supplied surfaces. It stands 40 m.
    4. Second section: too tall by 0.3 m. It stands 34.3 m, and Take-off allows 34 m.
    5. Past the widest: outside all the supplied surfaces. It stands 60 m.
    6. Level end: too tall by 10 m. It stands 60 m, and Take-off allows 50 m.
    6 obstacles: 1 clear, 2 too tall, 3 outside
    """)
}

test "a strip follows its runway, and its sides end at their width or their top" with scenarios {
  runways = """
    \{"name": "09/27", "ends": [\{"name": "09", "x": 0, "y": 0, "elevation": 100},
      \{"name": "27", "x": 2000, "y": 0, "elevation": 110}]}
    """
  surfaces = """
    \{"kind": "strip", "name": "Strip", "runway": "09/27", "width": 300, "beyond_ends": 60},
    \{"kind": "sides", "name": "Sides", "of": ["Strip"], "slope": "1 in 5", "top": 125,
      "width": 100}
    """
  obstacles = """
    \{"name": "Sign", "x": 500, "y": 100, "ground": 100, "height": 2},
    \{"name": "Past the end", "x": 2060, "y": 0, "ground": 107, "height": 4},
    \{"name": "At the width", "x": 0, "y": 250, "ground": 100, "height": 21},
    \{"name": "Past the width", "x": 0, "y": 250.001, "ground": 100, "height": 21},
    \{"name": "At the top", "x": 2000, "y": -225, "ground": 100, "height": 25},
    \{"name": "Past the top", "x": 2000, "y": -226, "ground": 100, "height": 30}
    """
  expected = """
    1. Sign: clear. It stands 2 m, and Strip allows 2 m.
    2. Past the end: too tall by 1 m. It stands 4 m, and Strip allows 3 m.
    3. At the width: too tall by 1 m. It stands 21 m, and Sides allows 20 m.
    4. Past the width: outside all the supplied surfaces. It stands 21 m.
    5. At the top: clear. It stands 25 m, and Sides allows 25 m.
    6. Past the top: outside all the supplied surfaces. It stands 30 m.
    6 obstacles: 2 clear, 2 too tall, 2 outside
    """
  check_report(field_with(runways, surfaces, obstacles), expected, "field.json")
}

test "a shelf goes around its runways and points, and its cone ends at its width" with scenarios {
  runways = """
    \{"name": "09/27", "ends": [\{"name": "09", "x": 0, "y": 0, "elevation": 100},
      \{"name": "27", "x": 2000, "y": 0, "elevation": 100}]},
    \{"name": "18/36", "ends": [\{"name": "18", "x": 1000, "y": 700, "elevation": 100},
      \{"name": "36", "x": 1000, "y": -700, "elevation": 100}]}
    """
  surfaces = """
    \{"kind": "shelf", "name": "Shelf", "runways": ["09/27", "18/36"], "beyond_ends": 200,
      "points": [\{"x": 1000, "y": -3000}, \{"x": 1000, "y": -3000}], "radius": 1000,
      "elevation": 150},
    \{"kind": "cone", "name": "Cone", "around": "Shelf", "slope": "1 in 20", "width": 500}
    """
  obstacles = """
    \{"name": "On the band", "x": 2200, "y": 1250, "ground": 100, "height": 50},
    \{"name": "Up the cone", "x": 2380, "y": 1490, "ground": 100, "height": 70},
    \{"name": "On the rim", "x": 2500, "y": 1650, "ground": 100, "height": 75},
    \{"name": "Past the rim", "x": 2503, "y": 1654, "ground": 100, "height": 90},
    \{"name": "By the point", "x": 1000, "y": -3900, "ground": 100, "height": 51},
    \{"name": "Off the end", "x": -1400, "y": 0, "ground": 100, "height": 60}
    """
  expected = """
    1. On the band: clear. It stands 50 m, and Shelf allows 50 m.
    2. Up the cone: too tall by 5 m. It stands 70 m, and Cone allows 65 m.
    3. On the rim: clear. It stands 75 m, and Cone allows 75 m.
    4. Past the rim: outside all the supplied surfaces. It stands 90 m.
    5. By the point: too tall by 1 m. It stands 51 m, and Shelf allows 50 m.
    6. Off the end: clear. It stands 60 m, and Cone allows 60 m.
    6 obstacles: 3 clear, 2 too tall, 1 outside
    """
  source = field_with(runways, surfaces, obstacles)
  check_report(source, expected, "field.json --out map.svg --interval 5")
}
