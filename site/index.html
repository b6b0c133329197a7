<!doctype html>
<html lang="en">
<head>
  <meta charset="utf-8">
  <meta name="viewport" content="width=device-width, initial-scale=1">
  <title>Weather Balloon Profile</title>
  <meta name="description" content="Adjust a weather balloon’s readings, and see whether a rising bubble of air stalls, makes a cloud or keeps climbing.">
  %SCRIPTS%
  %STYLES%
</head>
<body></body>
</html>
