import ./geometry { at }

expect [0.01, 1.0, 1.1, 5.0, 5.1, 180.0].map(least => round_step(least)) == [1, 1, 2, 5, 10, 200]
expect ticks(-25.0, 20.0, 10) == [-20, -10, 0, 10, 20]
expect polyline([at(1.0, 2.5), at(100.0, 0.126)]) == "M1 2.5L100 0.13"
expect text("note", at(0.0, 0.0), "<b> & co").text().contains("&lt;b&gt; &amp; co")
