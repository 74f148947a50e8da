<!doctype html>
<html lang="en">
<head>
  <meta charset="utf-8">
  <meta name="viewport" content="width=device-width, initial-scale=1">
  <title>The Wandering Border</title>
  <meta name="description" content="An atlas of three centuries of a river’s meanders, and the farms that it left in the wrong country.">
  %SCRIPTS%
  %STYLES%
</head>
<body></body>
</html>
