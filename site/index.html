<!doctype html>
<html lang="en">
<head>
  <meta charset="utf-8">
  <meta name="viewport" content="width=device-width, initial-scale=1">
  <title>Scanning Ewes for Lambs</title>
  <meta name="description" content="Sweep a simulated ultrasound probe across a ewe, and count her lambs from thin slices.">
  <link rel="icon" href="./icon.svg">
  %SCRIPTS%
  %STYLES%
</head>
<body></body>
</html>
