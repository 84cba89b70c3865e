<!doctype html>
<html lang="en">
<head>
  <meta charset="utf-8">
  <meta name="viewport" content="width=device-width, initial-scale=1">
  <title>Scaffolds and Mortar Seasons</title>
  <meta name="description" content="Plan years of cathedral masonry, and see what scaffolding it needs and whether to leave it up through winter.">
  %SCRIPTS%
  %STYLES%
</head>
<body></body>
</html>
