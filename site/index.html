<!doctype html>
<html lang="en" class="dark">
<head>
  <meta charset="utf-8">
  <meta name="viewport" content="width=device-width, initial-scale=1">
  <title>The Glass Clockwork Safe</title>
  <meta name="description" content="Turn one dial to line up a branching train of glass wheels, with as few changes of direction as you can.">
  <meta name="theme-color" content="#0a1226">
  <link rel="icon" href="icon.svg">
  %SCRIPTS%
  %STYLES%
</head>
<body></body>
</html>
