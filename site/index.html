<!doctype html>
<html lang="en">
<head>
  <meta charset="utf-8">
  <meta name="viewport" content="width=device-width, initial-scale=1">
  <title>Overruled Again</title>
  <meta name="description" content="A puzzle about a century of rulings on whether a goose may own a hat.">
  <link rel="icon" href="hat.svg">
  %SCRIPTS%
  %STYLES%
</head>
<body></body>
</html>
