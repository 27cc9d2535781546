<!doctype html>
<html lang="en">
<head>
  <meta charset="utf-8">
  <meta name="viewport" content="width=device-width, initial-scale=1">
  <meta name="description" content="A ventilation trainer. Find the one faulty room that keeps the fan's pressure high for everyone.">
  <title>The Room Driving the Fan</title>
  %SCRIPTS%
  %STYLES%
</head>
<body></body>
</html>
