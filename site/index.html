<!doctype html>
<html lang="en">
<head>
  <meta charset="utf-8">
  <meta name="viewport" content="width=device-width, initial-scale=1">
  <title>Water for the Last Strip</title>
  <meta name="description" content="Find the latest day to start a sprinkler line, by working backward from the last strip of the field.">
  %SCRIPTS%
  %STYLES%
</head>
<body></body>
</html>
