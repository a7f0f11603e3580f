<!doctype html>
<html lang="en">
<head>
  <meta charset="utf-8">
  <meta name="viewport" content="width=device-width, initial-scale=1">
  <title>Who's Flat in the Quartet</title>
  <meta name="description" content="Blow a pitch pipe against a sour barbershop chord, count the pulses, and make it ring.">
  <link rel="icon" href="icon.svg">
  %SCRIPTS%
  %STYLES%
</head>
<body></body>
</html>
