<!doctype html>
<html lang="en" class="light">
<head>
  <meta charset="utf-8">
  <meta name="viewport" content="width=device-width, initial-scale=1">
  <meta name="description" content="Reshuffle a regatta's afternoon, and see where one fleet will reach a mark amid another.">
  <meta name="theme-color" content="#0b2440">
  <title>Race Day Running Order</title>
  <link rel="icon" href="/flag.svg">
  %SCRIPTS%
  %STYLES%
</head>
<body></body>
</html>
