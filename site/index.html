<!doctype html>
<html lang="en">
<head>
  <meta charset="utf-8">
  <meta name="viewport" content="width=device-width, initial-scale=1">
  <title>The Reluctant Speaker</title>
  <meta name="description" content="Trade small favors in an invented parliament, build one great public work, and be allowed to go home.">
  %SCRIPTS%
  %STYLES%
</head>
<body></body>
</html>
