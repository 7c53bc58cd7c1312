<!doctype html>
<html lang="en">
<head>
  <meta charset="utf-8">
  <meta name="viewport" content="width=device-width, initial-scale=1">
  <title>Live Sale Offer Timeline</title>
  <meta name="description" content="Rehearse a shopping stream, and find the lowest price that a viewer could reach.">
  %SCRIPTS%
  %STYLES%
</head>
<body></body>
</html>
