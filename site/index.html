<!doctype html>
<html lang="en">
<head>
  <meta charset="utf-8">
  <meta name="viewport" content="width=device-width, initial-scale=1">
  <meta name="description" content="A table of lab readings that carries uncertainty through to a rounded result.">
  <title>Lab Observation Table</title>
  %SCRIPTS%
  %STYLES%
</head>
<body></body>
</html>
