<!doctype html>
<html lang="en">
<head>
  <meta charset="utf-8">
  <meta name="viewport" content="width=device-width, initial-scale=1">
  <title>Verse Rhythm Grid</title>
  <meta name="description" content="Paint the rhythm of a poem, and sift the wordings of its translation by how well they fit.">
  %SCRIPTS%
  %STYLES%
</head>
<body></body>
</html>
