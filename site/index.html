<!doctype html>
<html lang="en">
<head>
  <meta charset="utf-8">
  <meta name="viewport" content="width=device-width, initial-scale=1">
  <title>A Room Made of Bubbles</title>
  <meta name="description" content="Blow soap bubbles into a clinging cluster, and pop their shared walls on thorns, until a doll has a room of just the right size.">
  <meta name="theme-color" content="#0b0e1e">
  <link rel="icon" href="/icon.svg">
  %SCRIPTS%
  %STYLES%
</head>
<body></body>
</html>
