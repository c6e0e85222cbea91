<!doctype html>
<html lang="en">
<head>
  <meta charset="utf-8">
  <meta name="viewport" content="width=device-width, initial-scale=1">
  <title>What the Doors Showed</title>
  <meta name="description" content="Glimpse four kitchens through elevator doors, then find out how much your memory added beyond the edges.">
  <meta name="theme-color" content="#0d1f1e">
  <link rel="icon" href="/icon.svg">
  %SCRIPTS%
  %STYLES%
</head>
<body></body>
</html>
