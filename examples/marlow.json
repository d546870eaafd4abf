{
  "name": "Marlow Regional Airport",
  "unit": "metres",
  "runways": [
    {"name": "08/26", "ends": [
      {"name": "08", "x": 430000, "y": 5620000, "elevation": 96},
      {"name": "26", "x": 432160, "y": 5620405, "elevation": 104}]},
    {"name": "14/32", "ends": [
      {"name": "14", "x": 431000, "y": 5620900, "elevation": 101},
      {"name": "32", "x": 431720, "y": 5619940, "elevation": 99}]}
  ],
  "surfaces": [
    {"kind": "strip", "name": "Strip 08/26", "runway": "08/26", "width": 280, "beyond_ends": 60},
    {"kind": "strip", "name": "Strip 14/32", "runway": "14/32", "width": 80, "beyond_ends": 60},
    {"kind": "ramp", "name": "Approach 08", "end": "08", "offset": 60, "width": 280, "splay": "15%",
     "sections": [{"length": 3000, "slope": "2%"}, {"length": 3600, "slope": "2.5%"},
                  {"length": 8400, "slope": "0%"}]},
    {"kind": "ramp", "name": "Approach 26", "end": "26", "offset": 60, "width": 280, "splay": "15%",
     "sections": [{"length": 3000, "slope": "2%"}, {"length": 3600, "slope": "2.5%"},
                  {"length": 8400, "slope": "0%"}]},
    {"kind": "ramp", "name": "Take-off 08", "end": "26", "offset": 60, "width": 180, "splay": "12.5%",
     "max_width": 1200, "sections": [{"length": 15000, "slope": "2%"}]},
    {"kind": "ramp", "name": "Approach 14", "end": "14", "offset": 60, "width": 80, "splay": "10%",
     "sections": [{"length": 2500, "slope": "1 in 25"}]},
    {"kind": "ramp", "name": "Approach 32", "end": "32", "offset": 60, "width": 80, "splay": "10%",
     "sections": [{"length": 2500, "slope": "1 in 25"}]},
    {"kind": "sides", "name": "Transitional 08/26", "of": ["Strip 08/26", "Approach 08", "Approach 26"],
     "slope": "1 in 7", "top": 145},
    {"kind": "sides", "name": "Transitional 14/32", "of": ["Strip 14/32", "Approach 14", "Approach 32"],
     "slope": "1 in 5", "top": 145},
    {"kind": "shelf", "name": "Inner horizontal", "runways": ["08/26", "14/32"], "radius": 4000,
     "elevation": 145},
    {"kind": "cone", "name": "Conical", "around": "Inner horizontal", "slope": "5%", "top": 245}
  ],
  "obstacles": [
    {"name": "Depot tower crane", "x": 433500, "y": 5620700, "ground": 102.5, "height": 38},
    {"name": "Hangar mobile crane", "x": 430500, "y": 5619750, "ground": 97, "height": 24,
     "jib": {"reach": 40}},
    {"name": "Hospital crane", "x": 429200, "y": 5622600, "ground": 88, "height": 57},
    {"name": "Ridge radio mast", "x": 433400, "y": 5615200, "ground": 151.2, "height": 60.5},
    {"name": "Harbour crane", "x": 421500, "y": 5618000, "ground": 64, "height": 85},
    {"name": "Wind farm mast", "x": 440500, "y": 5616500, "ground": 180, "height": 120}
  ]
}
