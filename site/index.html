<!doctype html>
<html lang="en">
<head>
  <meta charset="utf-8">
  <meta name="viewport" content="width=device-width, initial-scale=1">
  <title>Fossil Gluing Order</title>
  <meta name="description" content="Plan the order in which to glue a broken bone, and find the step that would lock a piece out.">
  %SCRIPTS%
  %STYLES%
</head>
<body></body>
</html>
