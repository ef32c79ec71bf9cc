<!doctype html>
<html lang="en">
<head>
  <meta charset="utf-8">
  <meta name="viewport" content="width=device-width, initial-scale=1">
  <title>Boat Lights After Dark</title>
  <meta name="description" content="A night drill: name a vessel and her heading from her lights alone.">
  <meta name="theme-color" content="#0b1320">
  %SCRIPTS%
  %STYLES%
</head>
<body></body>
</html>
