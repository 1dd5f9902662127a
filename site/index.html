<!doctype html>
<html lang="en">
<head>
  <meta charset="utf-8">
  <meta name="viewport" content="width=device-width, initial-scale=1">
  <title>Estimated Bills, Actual Meter</title>
  <meta name="description" content="Check estimated utility bills against your own meter readings, and get a month-by-month correction to send in.">
  %SCRIPTS%
  %STYLES%
</head>
<body></body>
</html>
