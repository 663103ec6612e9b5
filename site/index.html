<!doctype html>
<html lang="en">
<head>
  <meta charset="utf-8">
  <meta name="viewport" content="width=device-width, initial-scale=1">
  <title>Reading Time: which subtitles go by too fast?</title>
  %SCRIPTS%
  %STYLES%
</head>
<body></body>
</html>
