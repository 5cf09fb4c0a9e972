<!doctype html>
<html lang="en">
<head>
  <meta charset="utf-8">
  <meta name="viewport" content="width=device-width, initial-scale=1">
  <title>Pull a Blanket Thread</title>
  <meta name="description" content="Pinch single threads of a plaid picnic blanket and draw them out.">
  %SCRIPTS%
  %STYLES%
</head>
<body></body>
</html>
