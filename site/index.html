<!doctype html>
<html lang="en">
<head>
  <meta charset="utf-8">
  <meta name="viewport" content="width=device-width, initial-scale=1">
  <meta name="description" content="Finds mismatched address book entries among scanners and image archives, and lists every device to update after a move.">
  <title>Connection Register</title>
  %SCRIPTS%
  %STYLES%
</head>
<body></body>
</html>
