<!doctype html>
<html lang="en">
<head>
  <meta charset="utf-8">
  <meta name="viewport" content="width=device-width, initial-scale=1">
  <title>Finding a Comfortable Seat</title>
  <meta name="description" content="A fitting guide that works out a cushion height, bench or chair for meditation.">
  <link rel="icon" href="./icon.svg">
  %SCRIPTS%
  %STYLES%
</head>
<body></body>
</html>
