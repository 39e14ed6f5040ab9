<!doctype html>
<html lang="en">
<head>
  <meta charset="utf-8">
  <meta name="viewport" content="width=device-width, initial-scale=1">
  <meta name="description" content="Clip quotations, trim them honestly, and cite the right pages.">
  <title>Honest Quote Clipper</title>
  %SCRIPTS%
  %STYLES%
</head>
<body></body>
</html>
