<!doctype html>
<html lang="en">
<head>
  <meta charset="utf-8">
  <meta name="viewport" content="width=device-width, initial-scale=1">
  <title>Beam Force Diagrams</title>
  <meta name="description" content="Drag supports and loads along a beam, and watch its shear and bending diagrams follow.">
  <link rel="icon" href="icon.svg">
  %SCRIPTS%
  %STYLES%
</head>
<body></body>
</html>
