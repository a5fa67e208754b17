<!doctype html>
<html lang="en">
<head>
  <meta charset="utf-8">
  <meta name="viewport" content="width=device-width, initial-scale=1">
  <title>The King Orders Soup</title>
  <meta name="description" content="Endure dreadful service in disguise, and throw off your cloak when the most offenders can see.">
  <link rel="icon" href="/crown.svg">
  %SCRIPTS%
  %STYLES%
</head>
<body></body>
</html>
