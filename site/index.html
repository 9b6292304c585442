<!doctype html>
<html lang="en">
<head>
  <meta charset="utf-8">
  <meta name="viewport" content="width=device-width, initial-scale=1">
  <title>Quoting With Missing Answers</title>
  <meta name="description" content="An insurance quote console that decides which lookups are worth waiting for, as its data services slow down.">
  %SCRIPTS%
  %STYLES%
</head>
<body></body>
</html>
