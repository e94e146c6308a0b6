<!doctype html>
<html lang="en">
<head>
  <meta charset="utf-8">
  <meta name="viewport" content="width=device-width, initial-scale=1">
  <title>A Smile in One Line</title>
  <meta name="description" content="Pose and light a computed face, and save it as one unbroken line for a pen plotter.">
  %SCRIPTS%
  %STYLES%
</head>
<body></body>
</html>
