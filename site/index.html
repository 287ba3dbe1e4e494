<!doctype html>
<html lang="en">
<head>
  <meta charset="utf-8">
  <meta name="viewport" content="width=device-width, initial-scale=1">
  <title>The Smallest Missing Number</title>
  <meta name="description" content="A number-placing puzzle in which each clue is the lowest number that its line or ring lacks.">
  <link rel="icon" href="./icon.svg" type="image/svg+xml">
  %SCRIPTS%
  %STYLES%
</head>
<body></body>
</html>
