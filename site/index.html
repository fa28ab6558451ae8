<!doctype html>
<html lang="en">
<head>
  <meta charset="utf-8">
  <meta name="viewport" content="width=device-width, initial-scale=1">
  <title>From Pump to Plume</title>
  <meta name="description" content="Follow the pressure from a fireboat’s pump to its nozzle, and learn why the biggest tip doesn’t throw the farthest.">
  %SCRIPTS%
  %STYLES%
</head>
<body></body>
</html>
