<!doctype html>
<html lang="en">
<head>
  <meta charset="utf-8">
  <meta name="viewport" content="width=device-width, initial-scale=1">
  <meta name="description" content="Locate faults in a mezuzah, and trace how far each correction would reach.">
  <link rel="icon" href="/icon.svg">
  <title>Scribe’s Parchment Inspection</title>
  %SCRIPTS%
  %STYLES%
</head>
<body></body>
</html>
