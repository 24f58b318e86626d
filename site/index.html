<!doctype html>
<html lang="en">
<head>
  <meta charset="utf-8">
  <meta name="viewport" content="width=device-width, initial-scale=1">
  <title>A Billion Quiet Stars</title>
  <meta name="description" content="Zoom from a spiral galaxy down to single planets, chase rumors of rare worlds, and name the ones you find.">
  %SCRIPTS%
  %STYLES%
</head>
<body></body>
</html>
