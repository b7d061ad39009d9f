<!doctype html>
<html lang="en">
<head>
  <meta charset="utf-8">
  <meta name="viewport" content="width=device-width, initial-scale=1">
  <title>Aiming a Wireless Dish</title>
  <meta name="description" content="Align both ends of a rooftop radio link, and learn to tell the main beam from a convincing false peak.">
  <link rel="icon" href="/icon.svg">
  %SCRIPTS%
  %STYLES%
</head>
<body></body>
</html>
