<!doctype html>
<html lang="en">
<head>
  <meta charset="utf-8">
  <meta name="viewport" content="width=device-width, initial-scale=1">
  <meta name="description" content="Unfolds an Arabic ICU message into whole sentences, and shows which numbers reach each one and which forms are missing.">
  <title>Plural Message Explorer</title>
  %SCRIPTS%
  %STYLES%
</head>
<body></body>
</html>
