<!doctype html>
<html lang="en" class="dark">
<head>
  <meta charset="utf-8">
  <meta name="viewport" content="width=device-width, initial-scale=1">
  <meta name="description" content="Drag an integration path through the complex plane, and watch its value jump at the poles.">
  <link rel="icon" href="icon.svg">
  <title>Contour Around the Poles</title>
  %SCRIPTS%
  %STYLES%
</head>
<body></body>
</html>
