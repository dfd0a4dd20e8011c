<!doctype html>
<html lang="en">
<head>
  <meta charset="utf-8">
  <meta name="viewport" content="width=device-width, initial-scale=1">
  <meta name="description" content="Teach the guinea pigs that the wrong sound means lettuce, and then raid the fridge without waking the baby.">
  <meta name="theme-color" content="#14162e">
  <link rel="icon" href="/icon.svg">
  <title>Quietly to the Fridge</title>
  %SCRIPTS%
  %STYLES%
</head>
<body></body>
</html>
