{
  "map": {"width": 1000, "height": 800},
  "widths": [300, 480, 760],
  "keep_clear": [
    {"name": "Bridge closure", "x": 470, "y": 405, "width": 90, "height": 45},
    {"name": "Legend", "corner": "bottom_left", "x": 4, "y": 4, "width": 90, "height": 44}
  ],
  "places": [
    {"name": "Epicenter", "x": 566, "y": 346, "width": 59.1, "height": 16, "essential": true, "marker_radius": 5},
    {"name": "San Francisco", "x": 288, "y": 268, "width": 89.5, "height": 16, "essential": true, "short_forms": [{"text": "S.F.", "width": 25.7, "height": 16}]},
    {"name": "Oakland", "x": 417, "y": 237, "width": 52.1, "height": 16, "priority": 8},
    {"name": "San Jose", "x": 752, "y": 727, "width": 58.4, "height": 16, "priority": 9},
    {"name": "Hayward", "x": 582, "y": 379, "width": 55.2, "height": 16, "essential": true},
    {"name": "Berkeley", "x": 415, "y": 166, "width": 46.7, "height": 14, "priority": 6},
    {"name": "Fremont", "x": 662, "y": 506, "width": 44.7, "height": 14, "priority": 6},
    {"name": "San Leandro", "x": 517, "y": 320, "width": 68.7, "height": 14, "priority": 5, "short_forms": [{"text": "S. Leandro", "width": 58.7, "height": 14}]},
    {"name": "Castro Valley", "x": 604, "y": 353, "width": 71.4, "height": 14, "priority": 5, "short_forms": [{"text": "Castro Vly.", "width": 58.7, "height": 14}]},
    {"name": "Palo Alto", "x": 528, "y": 617, "width": 48.0, "height": 14, "priority": 5},
    {"name": "Richmond", "x": 350, "y": 99, "width": 54.0, "height": 14, "priority": 4},
    {"name": "Walnut Creek", "x": 596, "y": 126, "width": 72.7, "height": 14, "priority": 4, "short_forms": [{"text": "Walnut Cr.", "width": 56.7, "height": 14}]},
    {"name": "Concord", "x": 626, "y": 55, "width": 45.3, "height": 14, "priority": 4},
    {"name": "San Mateo", "x": 369, "y": 490, "width": 58.0, "height": 14, "priority": 4},
    {"name": "Redwood City", "x": 447, "y": 572, "width": 74.7, "height": 14, "priority": 3, "short_forms": [{"text": "Redwood C.", "width": 66.0, "height": 14}]},
    {"name": "Mountain View", "x": 579, "y": 676, "width": 78.7, "height": 14, "priority": 3, "short_forms": [{"text": "Mtn. View", "width": 52.7, "height": 14}]},
    {"name": "Sunnyvale", "x": 621, "y": 694, "width": 56.0, "height": 14, "priority": 3},
    {"name": "Santa Clara", "x": 692, "y": 710, "width": 63.4, "height": 14, "priority": 3, "short_forms": [{"text": "Sta. Clara", "width": 53.4, "height": 14}]},
    {"name": "Daly City", "x": 244, "y": 359, "width": 48.0, "height": 14, "priority": 3},
    {"name": "South San Francisco", "x": 298, "y": 394, "width": 111.4, "height": 14, "priority": 2, "short_forms": [{"text": "South S.F.", "width": 56.7, "height": 14}]},
    {"name": "Alameda", "x": 442, "y": 278, "width": 47.4, "height": 14, "priority": 3},
    {"name": "Livermore", "x": 854, "y": 365, "width": 53.3, "height": 14, "priority": 3},
    {"name": "Pleasanton", "x": 761, "y": 386, "width": 60.0, "height": 14, "priority": 2},
    {"name": "Dublin", "x": 708, "y": 344, "width": 34.0, "height": 14, "priority": 2},
    {"name": "San Ramon", "x": 672, "y": 262, "width": 63.4, "height": 14, "priority": 2},
    {"name": "Union City", "x": 614, "y": 459, "width": 55.3, "height": 14, "priority": 2},
    {"name": "San Rafael", "x": 191, "y": 59, "width": 59.4, "height": 14, "priority": 3},
    {"name": "Sausalito", "x": 231, "y": 180, "width": 49.4, "height": 14, "priority": 1},
    {"name": "Mill Valley", "x": 178, "y": 130, "width": 54.0, "height": 14, "priority": 1, "short_forms": [{"text": "Mill Vly.", "width": 41.3, "height": 14}]},
    {"name": "Emeryville", "x": 405, "y": 209, "width": 55.3, "height": 14, "priority": 1},
    {"name": "Piedmont", "x": 451, "y": 216, "width": 50.7, "height": 14, "priority": 0},
    {"name": "Menlo Park", "x": 494, "y": 606, "width": 60.7, "height": 14, "priority": 1},
    {"name": "Milpitas", "x": 739, "y": 628, "width": 40.7, "height": 14, "priority": 1},
    {"name": "Cupertino", "x": 625, "y": 742, "width": 52.0, "height": 14, "priority": 1},
    {"name": "Half Moon Bay", "x": 279, "y": 594, "width": 78.7, "height": 14, "priority": 1, "short_forms": [{"text": "H.M. Bay", "width": 49.3, "height": 14}]},
    {"name": "San Bruno", "x": 295, "y": 420, "width": 56.7, "height": 14, "priority": 0},
    {"name": "Newark", "x": 618, "y": 525, "width": 40.7, "height": 14, "priority": 0},
    {"name": "Orinda", "x": 496, "y": 161, "width": 36.0, "height": 14, "priority": 0}
  ]
}
