<!doctype html>
<html lang="en">
<head>
  <meta charset="utf-8">
  <meta name="viewport" content="width=device-width, initial-scale=1">
  <title>The Switchman's Principles</title>
  <meta name="description" content="Throw a mine railway's switch and give your reasons, while a ghost builds the next dilemma to embarrass them.">
  <link rel="icon" href="icon.svg" type="image/svg+xml">
  %SCRIPTS%
  %STYLES%
</head>
<body></body>
</html>
