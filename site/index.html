<!doctype html>
<html lang="en">
<head>
  <meta charset="utf-8">
  <meta name="viewport" content="width=device-width, initial-scale=1">
  <title>Wiggles in a Radiocarbon Date</title>
  <meta name="description" content="Slide a radiocarbon measurement against a wiggly calibration curve, and see why one sample can give several ranges of calendar years.">
  %SCRIPTS%
  %STYLES%
</head>
<body></body>
</html>
