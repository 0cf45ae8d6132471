<!doctype html>
<html lang="en">
<head>
  <meta charset="utf-8">
  <meta name="viewport" content="width=device-width, initial-scale=1">
  <meta name="description" content="A season planner for seed savers, which shows the varieties that would cross and the sowing dates that keep them apart.">
  <title>Flowering Overlap Planner</title>
  %SCRIPTS%
  %STYLES%
</head>
<body></body>
</html>
