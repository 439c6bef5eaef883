<!doctype html>
<html lang="en">
<head>
  <meta charset="utf-8">
  <meta name="viewport" content="width=device-width, initial-scale=1">
  <title>Evening Elevator Arpeggios</title>
  <meta name="description" content="Compose music by planning an evening in an apartment house.">
  %SCRIPTS%
  %STYLES%
</head>
<body></body>
</html>
