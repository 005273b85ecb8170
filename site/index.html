<!doctype html>
<html lang="en">
<head>
  <meta charset="utf-8">
  <meta name="viewport" content="width=device-width, initial-scale=1">
  <meta name="description" content="Sketch a cliff, drag its bolts, and see where a longer sling would cut the rope drag.">
  <title>Climbing Rope Drag</title>
  %SCRIPTS%
  %STYLES%
</head>
<body></body>
</html>
